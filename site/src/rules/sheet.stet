// The cube, opened flat.
import ./cube { Cube, Face, Pose }
import ./grid { Cell, Heading }

// A flap hangs from the square at index `parent`, and opens away from it along `heading`.
pub data Crease { parent: Int, heading: Heading }

// `pose` is how the cube stands if it closes around this square. The square that it opened from has
// no crease, and the other five are its flaps.
pub data Square { cell: Cell, pose: Pose, crease: Crease? = none }

// The face whose outside is against the desk here.
pub fn Square.face(self) -> Face { @pose.down }

pub fn Square.cube(self) -> Cube { Cube { cell: @cell, pose: @pose } }

// There's no way to make a Sheet that doesn't fold into a cube.
pub type Sheet { pub readonly squares: List<Square> }
  claim folds_into_cube(@squares)

// Six squares hang together by their creases, and folding those makes each face once.
fn folds_into_cube(squares: [Square]) -> Bool {
  squares.size == 6
    and squares[0].crease is none
    and [1, 2, 3, 4, 5].all(index => hangs_from_earlier(squares, index))
    and Face.all.all(face => squares.any(square => square.face() == face))
}

fn hangs_from_earlier(squares: [Square], index: Int) -> Bool {
  flap = squares[index]
  crease = flap.crease else return false
  0 <= crease.parent < index
    and flap.cell == squares[crease.parent].cell.step(crease.heading)
    and flap.pose == squares[crease.parent].pose.across(crease.heading)
}

// Opens the cube over these cells, if they make a net with the cube on one of its squares. Flaps
// come in the order that they land: the nearest first, and then north, east, south and west.
pub fn Sheet.open(cube: Cube, cells: [Cell]) -> Sheet? {
  claim if result is some(sheet) { sheet.squares[0].cube() == cube }
  claim if result is some(sheet) {
    every square in sheet.squares { cells.has(square.cell) }
  }

  if cells.size != 6 or not cells.has(cube.cell) { return none }
  var squares: List<Square> = [Square { cell: cube.cell, pose: cube.pose }]
  for parent in 0..6 {
    from = copy try squares.get(parent)
    for heading in Heading.all {
      cell = from.cell.step(heading)
      if cells.has(cell) and not squares.any(square => square.cell == cell) {
        pose = from.pose.across(heading)
        squares.push(Square { cell, pose, crease: Crease { parent, heading } })
      }
    }
  }

  if folds_into_cube(squares) { Sheet { squares } } else { none }
}

// The square that the cube opened from.
pub fn Sheet.base(self) -> Square { @squares[0] }

pub fn Sheet.flaps(self) -> [Square] { @squares[1..] }

pub fn Sheet.square_at(self, cell: Cell) -> Square? {
  claim (result is none) == every square in @squares { square.cell != cell }
  claim if result is some(found) { found.cell == cell and @squares.has(found) }

  @squares.first_where(square => square.cell == cell)
}

pub fn Sheet.covers(self, cell: Cell) -> Bool { @squares.any(square => square.cell == cell) }

// The same paper, with its creases counted from the square that closes into this cube.
pub fn Sheet.hung_from(self, cube: Cube) -> Sheet {
  cells = @squares.map(square => square.cell)
  Sheet.open(cube, cells) else panic("a net folds around any of its squares")
}
