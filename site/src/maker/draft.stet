// The desk that's being made, and every change to it.
import page
import unicode
import extra/undo
import widgets/dialog
import ../game
import ../rules/design { Breach, Change, Design }
import ../rules/levels { Level }
import ../rules/link { Parcel, Title }
import ../shelf
import ./kept_draft { Draft }

pub fn blank() -> Draft { Draft { title: "My desk", design: Design.blank() } }

pub fn copy_of(level: Level) -> Draft { Draft { title: level.title, design: level.design() } }

pub fn edit_of(level: Level) -> Draft { Draft { ..copy_of(level), id: level.id() } }

pub var current = kept_draft.resume() else blank()
pub var is_open = kept_draft.was_open()
pub var is_kept = true
var history = undo.History<Draft>.new(max_steps: Size.largest())
var is_typing = false
var run = page.uuid()

// A desk that couldn't be saved is listed until a reload, and the next Save takes its place.
var failed_id: Text? = none

pub live design = @current.design
pub live title: Title? = Title.of(unicode.trim(@current.title))
pub live can_undo = @history.can_undo()

fn set(next: Draft) {
  @current = Draft { ..next, lineage: @current.lineage.after_change(@run), is_borrowed: false }
  @is_kept = kept_draft.keep(@current)
  @is_typing = false
}

// The draft that Desks offers. Another tab can change this at any time.
pub fn offered() -> Draft? { kept_draft.offered(@current) }

// Taking up a draft isn't a change, so the one that the browser keeps stays as it is.
pub fn start_over(next: Draft) {
  if not next.lineage.follows(@current.lineage) { @failed_id = none }
  @current = next
  @is_kept = kept_draft.hold(next)
  @history.clear()
  @run = page.uuid()
}

pub fn open() {
  stop_typing()
  set_open(true)
}

pub fn close() { set_open(false) }

fn set_open(is_wanted: Bool) {
  game.end_trial()
  @is_open = is_wanted
  kept_draft.note_open(is_wanted)
}

pub fn change(wanted: Change) fails Breach {
  changed = @design.changed(wanted)
  if changed == @design { return }
  @history.record(@current)
  set(Draft { ..@current, design: changed, is_changed: true })
}

// A spell of typing is one step to undo.
pub fn retitle(typed: Str) {
  if not @is_typing { @history.record(@current) }
  set(Draft { ..@current, title: typed, is_changed: true })
  @is_typing = true
}

pub fn stop_typing() { @is_typing = false }

// A trial isn't a change, so Undo leaves the best ones as they are.
pub fn take_back() {
  var earlier = copy @current
  if @history.undo(edit earlier) { set(Draft { ..earlier, trials: @current.trials }) }
}

// `par` has to be that of the draft as it is now.
pub fn best(par: Int) -> Int? { @current.trials.best_on(@design, par) }

// `par` has to be that of the draft as it is now.
pub fn try_out(par: Int) {
  stop_typing()
  game.start(Level { title: @title else "My draft", note: "", par, source: :trial(@design) })
}

pub fn note_delivery(tried: Design, foldings: Int, par: Int) {
  var trials = copy @current.trials
  trials.note_delivery(tried, foldings, par)
  if trials != @current.trials { set(Draft { ..@current, trials }) }
}

// `par` has to be that of the draft as it is now.
pub action save(par: Int) {
  skip if running

  parcel = Parcel { title: @title else return, design: @design }
  id = @current.id else @failed_id else shelf.new_id()
  if shelf.versions(id).first() is some(saved) and saved.design() != parcel.design {
    warning = "“{saved.title}” will lose its journey and its best result."
    if not await dialog.confirm(
      "Save a different layout?",
      warning,
      accept: "Save anyway",
      is_destructive: true,
    ) {
      return
    }
  }

  if game.save(id, parcel, par, @current.trials.best_on(parcel.design, par)) {
    kept_draft.finish(@current)
    start_over(blank())
  } else {
    // It's now this tab's unsaved work, even if it's an untouched copy or came from another tab.
    @failed_id = id
    @current.is_borrowed = false
    if not @current.is_worth_keeping() { @current.is_changed = true }
  }

  close()
}
