import random
import ./grid { Heading }
import ./nets { layouts }
import ./stamps { Stuck }

// Finds a layout from its picture, in which C is the cube and # is a flap.
pub fn layout_from(picture: Str) -> Layout {
  var cells = List<Cell>(), base = Cell { x: 0, y: 0 }
  for y, row in picture.split('/').list() {
    for x, mark in row.bytes {
      if mark != '.' { cells.push(Cell { x, y }) }
      if mark == 'C' { base = Cell { x, y } }
    }
  }

  layouts.first_where(layout => layout.cells(base) == cells.sorted()) else panic("that's no net")
}

fn open_cross(drawing: Str) -> Journey {
  Journey(Desk.read(drawing)).unfolded(layout_from(".#../C###/.#.."))
}

fn close_at(journey: Journey, x: Int, y: Int) -> Journey {
  journey.closed(Cell { x, y }) else panic("there's no flap there")
}

test "a flap can't cover a pin, or hang off the mat" {
  expect open_cross(". . . .\nC . . E\n. * . .") fails Refusal.covers_pin(Cell { x: 1, y: 2 })
  expect open_cross(". . .\nC . E\n. . .") fails Refusal.leaves_mat(Cell { x: 3, y: 1 })
}

test "an eraser is swept along by each flap in a row, and can be pushed off the mat" {
  open = open_cross(". = . . .\nC = . E .\n. . . . =")
  expect open.erasers == [Cell { x: 1, y: -1 }, Cell { x: 4, y: 1 }, Cell { x: 4, y: 2 }]
}

test "an eraser can't be swept into a pin, even by way of another" {
  expect open_cross(". . . . . .\nC = . E = *\n. . . . . .") fails Refusal.jams(Jam {
    pin: Cell { x: 5, y: 1 },
    ..,
  })
}

test "the cube closes around a flap, and nowhere else" {
  open = open_cross(". . . .\nC . . E\n. . . .")
  expect open.closed(Cell { x: 0, y: 1 }) is none and open.closed(Cell { x: 0, y: 0 }) is none
  expect close_at(open, 2, 1).cube.pose.down == :red
  expect close_at(open, 2, 1).closed(Cell { x: 3, y: 1 }) is none
}

test "a delivery needs the cube closed on the envelope, and every stamp on its face" {
  open = open_cross(". v> . .\nC . r< E\n. . . .")
  expect close_at(open, 3, 1).is_delivered()
  expect not open.is_delivered() and not close_at(open, 2, 1).is_delivered()
  expect not close_at(open_cross(". y> . .\nC . . E\n. . . ."), 3, 1).is_delivered()
  expect not close_at(open_cross(". . v> .\nC . . E\n. . . ."), 3, 1).is_delivered()
}

test "a stamp that has to be upright must line up with its face's outline" {
  // The violet and yellow outlines point to the red face, which is to their east on this cross.
  open = open_cross("g^ V> . .\nC r^ . E\n. Y< . .")
  expect open.stamps.map(stamp => stamp.status()) == [:loose, :placed, :on_wrong_face, :crooked]
}

test "a stamp stays as it was stuck, though another face lands where it lay" {
  closed = close_at(open_cross(". . . .\nC . . b^\n. . . E\n. . . ."), 1, 2)
  expect closed.stamps[0].stuck == Stuck { face: :orange, top: :violet }
  again = closed.unfolded(layout_from("...#/#C##/#..."))
  expect again.sheet?.square_at(Cell { x: 3, y: 1 })?.face() == :blue
  expect again.stamps == closed.stamps
}

// The plain rule: an eraser pushes the next one out of its way, and can't enter a pin.
fn push(edit erasers: List<Cell>, cell: Cell, heading: Heading, pins: [Cell]) -> Bool {
  index = erasers.find(cell) else return true
  next = cell.step(heading)
  if pins.has(next) or not push(edit erasers, next, heading, pins) { return false }
  erasers[index] = next
  true
}

fn cluttered_desk(seed: u32) -> Desk {
  var rng = random.new(seed), drawing = ""
  for y in 0..9 {
    for x in 0..9 {
      roll = rng.below(12)
      clutter = if roll == 0 { "* " } else if roll < 5 { "= " } else { ". " }
      drawing.add(if x == 4 and y == 4 { "C " } else if x + y == 0 { "E " } else { clutter })
    }

    drawing.add("\n")
  }

  Desk.read(drawing)
}

test "on a crowded desk, each layout does what the plain rule says, and traps no eraser" (
  seed: u32,
) {
  journey = Journey(cluttered_desk(seed))
  for layout in layouts {
    sheet = layout.open(journey.cube)
    var erasers = copy journey.erasers, is_allowed = true
    for flap in sheet.flaps() {
      heading = flap.crease?.heading else panic("a flap has a crease")
      if journey.desk.pins.has(flap.cell) { is_allowed = false }
      if not push(edit erasers, flap.cell, heading, journey.desk.pins) { is_allowed = false }
    }

    open = journey.unfolded(layout) catch _ {
      expect not is_allowed
      continue
    }

    expect is_allowed and open.erasers == erasers
    expect not open.erasers.any(eraser => sheet.covers(eraser))
  }
}
