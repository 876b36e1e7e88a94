// What a flap does to the erasers in its way.
import ./grid { Cell, Heading }

// This eraser would have been pushed into this pin.
pub data Jam { eraser: Cell, pin: Cell }

pub fn are_apart(erasers: [Cell]) -> Bool {
  claim result == every i in 0..erasers.size {
    every j in 0..i { erasers[i] != erasers[j] }
  }

  for i, eraser in erasers {
    if erasers[..i].has(eraser) { return false }
  }

  true
}

spec fn is_behind(cell: Cell, start: Cell, heading: Heading) -> Bool {
  (cell.x - start.x) * heading.dx + (cell.y - start.y) * heading.dy < 0
}

// The eraser at `start`, and those that stand in an unbroken row beyond it.
fn row_from(erasers: [Cell], start: Cell, heading: Heading) -> List<Cell> {
  claim result.has(start) == erasers.has(start)
  claim every cell in result { erasers.has(cell) and not is_behind(cell, start, heading) }
  claim every cell in result {
    result.has(cell.step(heading)) == erasers.has(cell.step(heading))
  }

  var row = List<Cell>(), next = start
  while erasers.has(next) {
    invariant (row.has(start) or next == start) and not is_behind(next, start, heading)
    invariant every cell in row { erasers.has(cell) and not is_behind(cell, start, heading) }
    invariant every cell in row { row.has(cell.step(heading)) or cell.step(heading) == next }

    row.push(next)
    next = next.step(heading)
  }

  row
}

// A flap lands on `cell`, and pushes the row of erasers there one square along.
pub fn shoved(erasers: [Cell], cell: Cell, heading: Heading, pins: [Cell]) -> List<Cell> {
  claim if succeeds { result.size == erasers.size and not result.has(cell) }
  claim if succeeds {
    every i, was in erasers {
      result[i] == was or (result[i] == was.step(heading) and not pins.has(result[i]))
    }
  }

  claim if succeeds and are_apart(erasers) { are_apart(result) }
  claim if erasers.has(cell) and pins.has(cell.step(heading)) { fails }
  claim if not erasers.has(cell) { succeeds and result == erasers }

  row = row_from(erasers, cell, heading)
  if row.first_where(eraser => pins.has(eraser.step(heading))) is some(eraser) {
    fail Jam { eraser, pin: eraser.step(heading) }
  }

  erasers.map(eraser => if row.has(eraser) { eraser.step(heading) } else { eraser })
}
