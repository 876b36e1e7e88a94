// What a flap does to the erasers in its way.
import ./grid { Cell, Heading }

// This eraser would have been pushed into this pin.
pub data Jam { eraser: Cell, pin: Cell }

pub fn are_apart(erasers: [Cell]) -> Bool {
  claim result == every i in 0..erasers.size {
    every j in 0..i { erasers[i] != erasers[j] }
  }

  for i, eraser in erasers {
    if erasers[..i].has(eraser) { return false }
  }

  true
}

// Whether there's an eraser on every square of a straight line from `first` to `last`.
pub spec fn is_row(erasers: [Cell], first: Cell, last: Cell, heading: Heading) -> Bool {
  last.is_along(first, heading) and every between: Cell {
    if between.is_along(first, heading) and last.is_along(between, heading) { erasers.has(between) }
  }
}

// Where the erasers would be once a flap has landed on `cell`, if no pin could stop them.
pub spec fn pushed(erasers: [Cell], cell: Cell, heading: Heading) -> [Cell] {
  erasers.map(was => if is_row(erasers, cell, was, heading) { was.step(heading) } else { was })
}

// The eraser at `start`, and those that stand in an unbroken row beyond it.
fn row_from(erasers: [Cell], start: Cell, heading: Heading) -> List<Cell> {
  claim every cell: Cell { result.has(cell) == is_row(erasers, start, cell, heading) }

  var row = List<Cell>(), next = start
  while erasers.has(next) {
    invariant next.is_along(start, heading)
    invariant every cell in row { erasers.has(cell) }
    invariant every cell: Cell {
      row.has(cell) == (cell.is_along(start, heading) and not cell.is_along(next, heading))
    }

    row.push(next)
    next = next.step(heading)
  }

  row
}

// A flap lands on `cell`, and pushes the row of erasers there one square along.
pub fn shoved(erasers: [Cell], cell: Cell, heading: Heading, pins: [Cell]) -> List<Cell> {
  claim succeeds
    == every i, now in pushed(erasers, cell, heading) { now == erasers[i] or not pins.has(now) }
  claim if succeeds { result == pushed(erasers, cell, heading) }
  claim if fails jam {
    is_row(erasers, cell, jam.eraser, heading)
      and jam.pin == jam.eraser.step(heading)
      and pins.has(jam.pin)
  }

  claim if succeeds { result.size == erasers.size and not result.has(cell) }
  claim if succeeds {
    every i, was in erasers {
      result[i] == was or (result[i] == was.step(heading) and not pins.has(result[i]))
    }
  }

  claim if succeeds and are_apart(erasers) { are_apart(result) }
  claim if erasers.has(cell) and pins.has(cell.step(heading)) { fails }
  claim if not erasers.has(cell) { succeeds and result == erasers }

  row = row_from(erasers, cell, heading)
  if row.first_where(eraser => pins.has(eraser.step(heading))) is some(eraser) {
    fail Jam { eraser, pin: eraser.step(heading) }
  }

  erasers.map(eraser => if row.has(eraser) { eraser.step(heading) } else { eraser })
}
