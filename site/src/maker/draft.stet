// The desk that's being made, and every change to it.
import unicode
import extra/undo
import widgets/dialog
import ../game
import ../rules/design { Breach, Change, Design }
import ../rules/levels { Level }
import ../rules/link { Parcel, Title }
import ../shelf

// The title is whatever has been typed. A draft has an id if it's to replace one of My desks.
pub data Draft { title: Text, design: Design, id: Text? = none, is_changed: Bool = false }

pub fn blank() -> Draft { Draft { title: "My desk", design: Design.blank() } }

pub fn copy_of(level: Level) -> Draft { Draft { title: level.title, design: level.design() } }

pub fn edit_of(level: Level) -> Draft { Draft { ..copy_of(level), id: level.id() } }

pub var current = blank()
pub var is_open = false
var history = undo.History<Draft>.new(max_steps: Size.largest())
var is_typing = false

pub live design = @current.design
pub live title: Title? = Title.of(unicode.trim(@current.title))
pub live can_undo = @history.can_undo()

pub fn begin(fresh: Draft) {
  @current = fresh
  @is_open = true
  @history.clear()
  @is_typing = false
}

pub fn close() { @is_open = false }

pub fn change(wanted: Change) fails Breach {
  changed = @design.changed(wanted)
  if changed == @design { return }
  @history.record(@current)
  @current = Draft { ..@current, design: changed, is_changed: true }
  @is_typing = false
}

// A spell of typing is one step to undo.
pub fn retitle(typed: Str) {
  if not @is_typing { @history.record(@current) }
  @current = Draft { ..@current, title: typed, is_changed: true }
  @is_typing = true
}

pub fn stop_typing() { @is_typing = false }

pub fn take_back() {
  @history.undo(edit @current)
  @is_typing = false
}

// `par` has to be that of the draft as it is now.
pub action save(par: Int) {
  skip if running

  parcel = Parcel { title: @title else return, design: @design }
  id = @current.id else shelf.new_id()
  if shelf.find(id) is some(saved) and saved.design() != parcel.design {
    warning = "“{saved.title}” will lose its journey and its best result."
    if not await dialog.confirm(
      "Save a different layout?",
      warning,
      accept: "Save anyway",
      is_destructive: true,
    ) {
      return
    }
  }

  game.save(id, parcel, par)
  begin(blank())
  close()
}
