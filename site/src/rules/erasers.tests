fn at(x: Int) -> Cell { Cell { x, y: 0 } }

test "a flap pushes a whole row, and leaves an eraser that's beyond a gap" {
  expect shoved([at(2), at(1), at(4)], at(1), :east, []) == [at(3), at(2), at(4)]
}

test "an eraser behind the flap stays where it is" {
  expect shoved([at(1), at(2)], at(1), :west, []) == [at(0), at(2)]
}

test "a row jams when its last eraser meets a pin" {
  expect shoved([at(1), at(2)], at(1), :east, [at(3)]) fails Jam {
    eraser: Cell { x: 2, y: 0 },
    pin: Cell { x: 3, y: 0 },
  }
}

test "an eraser may stop beside a pin" { expect shoved([at(1)], at(1), :east, [at(3)]) == [at(2)] }
