// What's in the maker's hand, and what it does to a square.
import ../rules/design { Breach, Change, Postage, Thing }
import ../rules/grid { Cell, origin }
import ../wording { Remark }
import ./draft

pub table Tool | title: Str | advice: Str {
  select       | "Select"   | "Click a thing to move it, or a stamp to change it."
  pin          | "Pin"      | "Click a square to put a pin on it."
  eraser       | "Eraser"   | "Click a square to put an eraser on it."
  stamp        | "Stamp"    | "Choose a stamp, and click a square to put it on."
  cube         | "Cube"     | "Click a square to move the cube there."
  envelope     | "Envelope" | "Click a square to move the envelope there."
  remove       | "Remove"   | "Click a pin, an eraser or a stamp to remove it."
}

pub var tool = Tool.select
pub var selected: Cell? = none
var pointed_at = origin
var next_postage = Postage { face: :red }
var refusal: Breach? = none

// The keyboard's square, which stays on the mat as that shrinks.
pub live cursor = nearest_on_mat(@pointed_at)

live selected_thing: Thing? = if @selected is some(cell) {
  draft.design.thing_on(cell)
} else {
  none
}

// The stamp that's selected, or else the one that's about to be placed.
pub live postage: Postage? = if @selected_thing is some(:stamp(chosen)) {
  chosen
} else if @tool == :stamp {
  @next_postage
} else {
  none
}

// This is shown beside the buttons that resize, since on a phone the remark may be a scroll away.
pub live size_fault: Text? = if @refusal is some(breach)
    and breach is :bad_width | :bad_height | :off_mat(_) {
  wording.about_breach(breach)
} else {
  none
}

pub live remark: Remark = if @refusal is some(breach) and @size_fault is none {
  wording.warning(wording.about_breach(breach))
} else if @selected is some(cell) and @selected_thing is some(thing) {
  Remark { text: wording.about_selection(thing, cell) }
} else {
  Remark { text: @tool.advice }
}

pub fn pick(next: Tool) {
  @tool = next
  @selected = none
  @refusal = none
}

pub fn point_at(cell: Cell) { @pointed_at = nearest_on_mat(cell) }

fn nearest_on_mat(cell: Cell) -> Cell {
  Cell { x: cell.x.clamp(0, draft.design.width - 1), y: cell.y.clamp(0, draft.design.height - 1) }
}

pub fn use_on(cell: Cell) {
  point_at(cell)
  match @tool {
    :select => select(cell)
    :pin => attempt(:place(cell, :pin))
    :eraser => attempt(:place(cell, :eraser))
    :stamp => attempt(:place(cell, :stamp(@next_postage)))
    :cube => attempt(:move(draft.design.desk().start, cell))
    :envelope => attempt(:move(draft.design.desk().envelope, cell))
    :remove => remove(cell)
  }
}

// A click on one stamp after another is to change each of them, and not to move the first.
fn select(cell: Cell) {
  thing = draft.design.thing_on(cell)
  is_next_stamp =
    thing is some(:stamp(_)) and @selected_thing is some(:stamp(_)) and @selected != cell
  if @selected is some(from) and not is_next_stamp { return move(from, cell) }
  @selected = if thing is none { none } else { cell }
  @refusal = none
}

pub fn move(from: Cell, to: Cell) {
  attempt(:move(from, to))
  @selected = none
}

pub fn remove(cell: Cell) {
  attempt(:remove(cell))
  @selected = none
}

pub fn set_postage(wanted: Postage) {
  if @selected is some(cell) { return attempt(:restamp(cell, wanted)) }
  @next_postage = wanted
  @refusal = none
}

pub fn resize(wider: Int, higher: Int) {
  attempt(:resize(draft.design.width + wider, draft.design.height + higher))
}

pub fn take_back() {
  draft.take_back()
  @refusal = none
  if @selected_thing is none { @selected = none }
}

fn attempt(change: Change) {
  @refusal = none
  draft.change(change) catch breach { @refusal = breach }
}
