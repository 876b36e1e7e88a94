// The desk that's being made, and every change to it. tab_draft.stet says which draft that is.
import unicode
import extra/undo
import widgets/dialog
import ../game
import ../made_desks
import ../rules/design { Breach, Change, Design }
import ../rules/drafts { Draft }
import ../rules/holding { Holding }
import ../rules/levels { Level }
import ../rules/link { Parcel, Title }
import ../shelf
import ./kept_draft
import ./tab_draft

pub var is_open = kept_draft.was_open()
var history = undo.History<Draft>.new(max_steps: Size.largest())
var is_typing = false

pub live current = tab_draft.held.draft
pub live design = @current.design
pub live title: Title? = Title.of(unicode.trim(@current.title))
pub live can_undo = @history.can_undo()

// Begins a new draft, in place of any that's offered. Returns false if its maker keeps that one.
pub fn begin(fresh: Draft) -> Bool {
  if not await tab_draft.make_way() { return false }
  switch_to(Holding { draft: fresh })
  true
}

// Returns false if no draft is offered.
pub fn go_on_with_offered() -> Bool {
  offered = tab_draft.offered() else return false
  if offered != tab_draft.held { switch_to(offered) }
  true
}

fn switch_to(next: Holding) {
  tab_draft.take_up(next)
  @history.clear()
}

pub fn open() {
  stop_typing()
  set_open(true)
}

pub fn close() { set_open(false) }

fn set_open(is_wanted: Bool) {
  game.end_trial()
  @is_open = is_wanted
  kept_draft.note_open(is_wanted)
}

fn set(next: Draft) {
  tab_draft.change_to(next)
  stop_typing()
}

pub fn change(wanted: Change) fails Breach {
  changed = @design.changed(wanted)
  if changed == @design { return }
  @history.record(@current)
  set(Draft { ..@current, design: changed, needs_saving: true })
}

// A spell of typing is one step to undo.
pub fn retitle(typed: Str) {
  if not @is_typing { @history.record(@current) }
  set(Draft { ..@current, title: typed, needs_saving: true })
  @is_typing = true
}

pub fn stop_typing() { @is_typing = false }

// A trial isn't a change, so Undo leaves the best ones as they are.
pub fn take_back() {
  var earlier = copy @current
  if @history.undo(edit earlier) { set(Draft { ..earlier, trials: @current.trials }) }
}

// `par` has to be that of the draft as it is now.
pub fn best(par: Int) -> Int? { @current.trials.best_on(@design, par) }

// `par` has to be that of the draft as it is now.
pub fn try_out(par: Int) {
  stop_typing()
  game.start_trial(Level { title: @title else "My draft", note: "", par, source: :trial(@design) })
}

// `par` has to be that of the draft as it is now.
pub action save(par: Int) {
  skip if running

  parcel = Parcel { title: @title else return, design: @design }
  id = tab_draft.id_to_save_under()
  if shelf.versions(id).first() is some(saved) and saved.design() != parcel.design {
    warning = "“{saved.title}” will lose its journey and its best result."
    if not await dialog.confirm(
      "Save a different layout?",
      warning,
      accept: "Save anyway",
      is_destructive: true,
    ) {
      return
    }
  }

  if made_desks.save(shelf.Entry { id, parcel, par }, @current.trials.best_on(parcel.design, par)) {
    tab_draft.note_saved()
    switch_to(Holding { draft: Draft.blank() })
  } else {
    tab_draft.note_failed_save(id)
  }

  close()
}
