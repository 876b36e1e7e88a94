import ./stamps { Stuck }

fn at(x: Int, y: Int) -> Cell { Cell { x, y } }

fn sample() -> Desk { Desk.read("C * = r>\nE . . Bv") }

fn stamp_on(cell: Cell) -> Stamp { Stamp { cell, heading: :north, requested: :green } }

test "a drawing is read square by square" {
  expect sample() == Desk {
    width: 4,
    height: 2,
    start: at(0, 0),
    envelope: at(0, 1),
    pins: [at(1, 0)],
    erasers: [at(2, 0)],
    stamps: [
      Stamp { cell: at(3, 0), heading: :east, requested: :red },
      Stamp { cell: at(3, 1), heading: :south, requested: :blue, must_be_upright: true },
    ],
  }
}

test "the cube, the envelope and a stamp can't be on a pin, or past any edge of the mat" {
  cell = each(at(1, 1), at(1, 0), at(-1, 0), at(4, 0), at(0, -1), at(0, 2))
  is_free = cell == at(1, 1)
  expect Desk { ..sample(), start: cell }.is_tidy() == is_free
  expect Desk { ..sample(), envelope: cell }.is_tidy() == is_free
  expect Desk { ..sample(), stamps: [stamp_on(cell)] }.is_tidy() == is_free
}

test "an eraser can start just where it could have been pushed" {
  for cell in [at(0, 1), at(3, 0), at(4, 0)] {
    expect Desk { ..sample(), erasers: [cell] }.is_tidy()
  }

  for cell in [at(0, 0), at(1, 0), at(2, 0)] {
    expect not Desk { ..sample(), erasers: [at(2, 0), cell] }.is_tidy()
  }
}

test "a stamp starts loose, on a square of its own" {
  for cell in [at(0, 0), at(0, 1), at(1, 1)] {
    expect not Desk { ..sample(), stamps: [stamp_on(at(1, 1)), stamp_on(cell)] }.is_tidy()
  }

  stuck = Stamp { ..stamp_on(at(1, 1)), stuck: Stuck { face: :green, top: :violet } }
  expect not Desk { ..sample(), stamps: [stuck] }.is_tidy()
}

test "a pin can't be off the mat, and the cube can't start on the envelope" {
  expect not Desk { ..sample(), pins: [at(4, 0)] }.is_tidy()
  expect not Desk { ..sample(), envelope: at(0, 0) }.is_tidy()
}
