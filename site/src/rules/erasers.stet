// What a flap does to the erasers in its way.
import ./grid { Cell, Heading }
import ./sheet { Sheet, Square }

// This eraser would have been pushed into this pin.
pub data Jam { eraser: Cell, pin: Cell }

pub fn are_apart(erasers: [Cell]) -> Bool {
  claim result == every i in 0..erasers.size {
    every j in 0..i { erasers[i] != erasers[j] }
  }

  for i, eraser in erasers {
    if erasers[..i].has(eraser) { return false }
  }

  true
}

// Whether there's an eraser on every square of a straight line from `first` to `last`.
pub spec fn is_row(erasers: [Cell], first: Cell, last: Cell, heading: Heading) -> Bool {
  last.is_along(first, heading) and every between: Cell {
    if between.is_along(first, heading) and last.is_along(between, heading) { erasers.has(between) }
  }
}

// Where the erasers would be once a flap has landed on `cell`, if no pin could stop them. A step
// always returns, unless its coordinate overflows.
pub spec fn pushed(erasers: [Cell], cell: Cell, heading: Heading) -> [Cell] {
  erasers.map(was => if is_row(erasers, cell, was, heading) and was.step(heading) returns _ {
    was.step(heading)
  } else {
    was
  })
}

// The eraser at `start`, and those that stand in an unbroken row beyond it.
fn row_from(erasers: [Cell], start: Cell, heading: Heading) -> List<Cell> {
  claim every cell: Cell { result.has(cell) == is_row(erasers, start, cell, heading) }

  var row = List<Cell>(), next = start
  while erasers.has(next) {
    invariant next.is_along(start, heading)
    invariant every cell in row { erasers.has(cell) }
    invariant every cell: Cell {
      row.has(cell) == (cell.is_along(start, heading) and not cell.is_along(next, heading))
    }

    row.push(next)
    next = next.step(heading)
  }

  row
}

// A flap lands on `cell`, and pushes the row of erasers there one square along.
pub fn shoved(erasers: [Cell], cell: Cell, heading: Heading, pins: [Cell]) -> List<Cell> {
  claim succeeds
    == every i, now in pushed(erasers, cell, heading) { now == erasers[i] or not pins.has(now) }
  claim if succeeds { result == pushed(erasers, cell, heading) }
  claim if fails jam {
    is_row(erasers, cell, jam.eraser, heading)
      and jam.pin == jam.eraser.step(heading)
      and pins.has(jam.pin)
  }

  // These check `pushed` and `is_row` against plain facts: the flap's square is cleared, no eraser
  // lands on another, and a flap that meets none moves none.
  claim if succeeds { not result.has(cell) }
  claim if succeeds and are_apart(erasers) { are_apart(result) }
  claim if not erasers.has(cell) { succeeds and result == erasers }

  row = row_from(erasers, cell, heading)
  if row.first_where(eraser => pins.has(eraser.step(heading))) is some(eraser) {
    fail Jam { eraser, pin: eraser.step(heading) }
  }

  erasers.map(eraser => if row.has(eraser) { eraser.step(heading) } else { eraser })
}

// Where the erasers would be once these squares have landed in turn, if no pin could stop them.
pub spec fn pushed_by(erasers: [Cell], squares: [Square]) -> [Cell] {
  claim result.size == erasers.size

  last = squares.last() else return erasers
  before = pushed_by(erasers, squares[..squares.size - 1])
  if last.crease is some(crease) { pushed(before, last.cell, crease.heading) } else { before }
}

// The flaps land one after another. An eraser that's pushed to where a later flap will land is
// pushed on again by that one.
pub fn swept(erasers: [Cell], sheet: Sheet, pins: [Cell]) -> List<Cell> {
  proved require are_apart(erasers) and every eraser in erasers { not pins.has(eraser) }
  proved require every square in sheet.squares { not pins.has(square.cell) }
  proved require sheet.opens_outward() and not erasers.has(sheet.base().cell)
  claim succeeds == every eraser in pushed_by(erasers, sheet.squares) { not pins.has(eraser) }
  claim if succeeds { result == pushed_by(erasers, sheet.squares) }
  claim if fails jam {
    pins.has(jam.pin) and pushed_by(erasers, sheet.squares).has(jam.pin)
  }

  // These check `pushed_by` against plain facts: no eraser ends on another, or under the paper.
  claim if succeeds { are_apart(result) }
  claim if succeeds {
    every square in sheet.squares { not result.has(square.cell) }
  }

  var moved: List<Cell> = erasers
  for landed, square in sheet.squares {
    invariant moved == pushed_by(erasers, sheet.squares[..landed])
    invariant are_apart(moved) and every eraser in moved { not pins.has(eraser) }
    invariant every earlier in 0..landed { not moved.has(sheet.squares[earlier].cell) }

    crease = square.crease else continue
    proof only_paper_empties_a_square(erasers, sheet.squares, landed + 1)
    prove pushed(moved, square.cell, crease.heading)
      == pushed_by(erasers, sheet.squares[..landed + 1])
    prove every was in moved {
      if is_row(moved, square.cell, was, crease.heading)
          and was.step(crease.heading) returns now
          and pins.has(now) {
        pushed_by(erasers, sheet.squares).has(now)
      }
    }

    moved = shoved(moved, square.cell, crease.heading, pins)
  }

  moved
}

// An eraser that's pushed by another leaves that one in its place. So a jam partway through an
// unfolding would still show at its end, as an eraser on a pin.
proof fn only_paper_empties_a_square(erasers: [Cell], squares: [Square], landed: Int) {
  require 0 <= landed <= squares.size
  claim every cell in pushed_by(erasers, squares[..landed]) {
    pushed_by(erasers, squares).has(cell) or any square in squares { square.cell == cell }
  }

  if landed < squares.size {
    earlier = squares[..squares.size - 1]
    only_paper_empties_a_square(erasers, earlier, landed)
    if squares[earlier.size].crease is some(crease) {
      only_its_square_is_emptied(
        pushed_by(erasers, earlier),
        squares[earlier.size].cell,
        crease.heading,
      )
    }
  }
}

proof fn only_its_square_is_emptied(erasers: [Cell], cell: Cell, heading: Heading) {
  claim every was in erasers { was == cell or pushed(erasers, cell, heading).has(was) } by {
    if was != cell and is_row(erasers, cell, was, heading) {
      behind = Cell { x: was.x - heading.dx, y: was.y - heading.dy }
      prove erasers.has(behind) and is_row(erasers, cell, behind, heading)
    }
  }
}
