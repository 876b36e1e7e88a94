// The desk that's being made, and every change to it.
import extra/undo
import ../rules/design { Breach, Change, Design }

// The title is whatever has been typed. A draft has an id if it's to replace one of My desks.
pub data Draft { title: Text, design: Design, id: Text? = none, is_changed: Bool = false }

pub fn blank() -> Draft { Draft { title: "My desk", design: Design.blank() } }

pub var current = blank()
pub var is_open = false
var history = undo.History<Draft>.new(max_steps: Size.largest())

pub live design = @current.design
pub live can_undo = @history.can_undo()

pub fn begin(fresh: Draft) {
  @current = fresh
  @is_open = true
  @history.clear()
}

pub fn close() { @is_open = false }

pub fn change(wanted: Change) fails Breach {
  changed = @design.changed(wanted)
  if changed == @design { return }
  @history.record(@current)
  @current = Draft { ..@current, design: changed, is_changed: true }
}

pub fn take_back() { @history.undo(edit @current) }
