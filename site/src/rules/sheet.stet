// The cube, opened flat.
import ./cube { Cube, Face, Pose, a_crease_folds_both_ways }
import ./grid { Cell, Heading }

// A flap hangs from the square at index `parent`, and opens away from it along `heading`.
pub data Crease { parent: Int, heading: Heading }

// `pose` is how the cube stands if it closes around this square. The square that it opened from has
// no crease, and the other five are its flaps.
pub data Square { cell: Cell, pose: Pose, crease: Crease? = none }

// The face whose outside is against the desk here.
pub fn Square.face(self) -> Face { @pose.down }

pub fn Square.cube(self) -> Cube { Cube { cell: @cell, pose: @pose } }

// There's no way to make a Sheet that doesn't fold into a cube.
pub type Sheet { pub readonly squares: List<Square> }
  claim folds_into_cube(@squares)

// Six squares hang together by their creases, and folding those makes each face once.
spec fn folds_into_cube(squares: [Square]) -> Bool {
  squares.size == 6 and hang_together(squares) and every face: Face { shows(squares, face) }
}

spec fn hang_together(squares: [Square]) -> Bool {
  squares.size > 0
    and squares[0].crease is none
    and squares.all_distinct(square => square.face())
    and every index in 1..squares.size {
      squares[index].crease is some(crease)
        and 0 <= crease.parent < index
        and is_hinged(squares[crease.parent].cube(), crease.heading, squares[index].cube())
    }
}

spec fn is_hinged(from: Cube, heading: Heading, flap: Cube) -> Bool {
  flap.cell.x == from.cell.x + heading.dx
    and flap.cell.y == from.cell.y + heading.dy
    and flap.pose == from.pose.across(heading)
}

spec fn shows(squares: [Square], face: Face) -> Bool {
  any square in squares { square.face() == face }
}

// Whether each side of this cube that would land on paper is among the squares.
spec fn has_sides(squares: [Square], cube: Cube, is_paper: fn(Cube) -> Bool) -> Bool {
  every heading: Heading {
    every flap: Cube {
      if is_hinged(cube, heading, flap) and is_paper(flap) { shows(squares, flap.pose.down) }
    }
  }
}

proof fn a_cube_has_six_faces(squares: [Square]) {
  require squares.all_distinct(square => square.face())
  claim squares.size <= 6
  claim (squares.size == 6) == every face: Face { shows(squares, face) }

  pigeonhole(squares, square => square.face(), Face.all)
}

// Lets down each face once, onto a square that `is_paper` accepts, for as far as that goes. Flaps
// come in the order that they land: the nearest first, and then north, east, south and west.
fn let_down(cube: Cube, is_paper: fn(Cube) -> Bool) -> List<Square> {
  claim never panics except [Cell.step]
  claim hang_together(result) and result[0].cube() == cube
  claim every index in 1..result.size { is_paper(result[index].cube()) }
  claim every square in result { has_sides(result, square.cube(), is_paper) }

  var squares: List<Square> = [Square { cell: cube.cell, pose: cube.pose }]
  var parent = 0
  while parent < squares.size {
    invariant hang_together(squares) and squares[0].cube() == cube and 0 <= parent <= squares.size
    invariant every index in 1..squares.size { is_paper(squares[index].cube()) }
    invariant every done in 0..parent { has_sides(squares, squares[done].cube(), is_paper) }

    let_down_sides(edit squares, parent, is_paper)
    parent += 1
  }

  squares
}

fn let_down_sides(edit squares: List<Square>, parent: Int, is_paper: fn(Cube) -> Bool) {
  proved require hang_together(squares) and 0 <= parent < squares.size
  claim never panics except [Cell.step]
  claim hang_together(squares) and squares.size >= old squares.size
  claim every index, square in old squares { squares[index] == square }
  claim every index in old squares.size..squares.size { is_paper(squares[index].cube()) }
  claim has_sides(squares, squares[parent].cube(), is_paper)

  from = squares[parent].cube()
  for heading in Heading.all {
    flap = Square {
      cell: from.cell.step(heading),
      pose: from.pose.across(heading),
      crease: Crease { parent, heading },
    }

    if is_paper(flap.cube()) and not squares.any(square => square.face() == flap.face()) {
      squares.push(flap)
    }
  }
}

// Opens the cube over these cells, if they make a net with the cube on one of its squares.
pub fn Sheet.open(cube: Cube, cells: [Cell]) -> Sheet? {
  claim if result is some(sheet) { sheet.squares[0].cube() == cube }
  claim if result is some(sheet) {
    every square in sheet.squares { cells.has(square.cell) }
  }

  if cells.size != 6 or not cells.has(cube.cell) { return none }
  squares = let_down(cube, flap => cells.has(flap.cell))
  proof a_cube_has_six_faces(squares)
  if squares.size == 6 { Sheet { squares } } else { none }
}

// The same paper, somewhere else on the desk.
pub fn Sheet.shifted(self, shift: Cell) -> Sheet {
  claim never panics except [Cell.plus]
  claim every index, square in @squares {
    result.squares[index] == Square { ..square, cell: shift.plus(square.cell) }
  }

  Sheet { squares: @squares.map(square => Square { ..square, cell: shift.plus(square.cell) }) }
}

// Whether no flap opens toward a square that has already landed.
pub fn Sheet.opens_outward(self) -> Bool {
  claim result == every index, flap in @squares {
    if flap.crease is some(crease) {
      every earlier in 0..index {
        not @squares[earlier].cell.is_along(flap.cell, crease.heading)
      }
    }
  }

  for index, flap in @squares {
    crease = flap.crease else continue
    if @squares[..index].any(earlier => earlier.cell.is_along(flap.cell, crease.heading)) {
      return false
    }
  }

  true
}

// The square that the cube opened from.
pub fn Sheet.base(self) -> Square { @squares[0] }

pub fn Sheet.flaps(self) -> [Square] { @squares[1..] }

pub fn Sheet.square_at(self, cell: Cell) -> Square? {
  claim (result is none) == every square in @squares { square.cell != cell }
  claim if result is some(found) { found.cell == cell and @squares.has(found) }

  @squares.first_where(square => square.cell == cell)
}

pub fn Sheet.covers(self, cell: Cell) -> Bool { @squares.any(square => square.cell == cell) }

// Whether the paper folds up into this cube, around one of its squares.
pub fn Sheet.closes_into(self, cube: Cube) -> Bool { @squares.any(square => square.cube() == cube) }

// The same paper, with its creases counted from the square that closes into this cube.
pub fn Sheet.hung_from(self, cube: Cube) -> Sheet {
  require @closes_into(cube)
  claim never panics except [Cell.step]
  claim result.base().cube() == cube
  claim every other: Cube { result.closes_into(other) == @closes_into(other) }

  squares = let_down(cube, flap => @closes_into(flap))
  proof reaches_all_the_paper(self, squares)
  Sheet { squares }
}

// Squares that are joined to all their neighbors are the whole paper, since a crease can be crossed
// either way.
proof fn reaches_all_the_paper(paper: Sheet, found: [Square]) {
  require hang_together(found) and every square in found { paper.closes_into(square.cube()) }
  require every square in found {
    has_sides(found, square.cube(), flap => paper.closes_into(flap))
  }

  claim folds_into_cube(found)
  claim every square in paper.squares {
    any same in found { same.cube() == square.cube() }
  }

  prove every square in paper.squares {
    every same in found {
      if same.face() == square.face() { same.cube() == square.cube() }
    }
  }

  prove every index in 1..6 {
    if paper.squares[index].crease is some(crease) {
      shows(found, paper.squares[index].face()) == shows(found, paper.squares[crease.parent].face())
    }
  } by {
    if paper.squares[index].crease is some(hinge) {
      prove is_hinged(
        paper.squares[hinge.parent].cube(),
        hinge.heading,
        paper.squares[index].cube(),
      )
      a_crease_folds_both_ways(paper.squares[hinge.parent].pose, hinge.heading)
      prove is_hinged(
        paper.squares[index].cube(),
        hinge.heading.reversed(),
        paper.squares[hinge.parent].cube(),
      )
    }
  }

  prove every index in 0..6 {
    shows(found, paper.squares[index].face()) == shows(found, paper.squares[0].face())
  }

  a_cube_has_six_faces(found)
}
