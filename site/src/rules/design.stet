// A desk as its maker sees it: a mat, and at most one thing on each square. The page calls this a
// layout, but the code keeps that word for a net that lies around the cube.
import ./cube { Face }
import ./desk { Desk }
import ./grid { Cell, Heading }
import ./stamps { Stamp }

pub const least_side = 4
pub const most_width = 10
pub const most_height = 7
pub const most_erasers = 8

// The squares of the largest mat. A smaller one has those at its top left.
pub const square_count = most_width * most_height

// What a maker chooses for a stamp.
pub data Postage { face: Face, heading: Heading = :north, must_be_upright: Bool = false }

pub type Thing = cube | envelope | pin | eraser | stamp(Postage)

pub type Breach =
  | bad_width
  | bad_height
  | off_mat(Cell)
  | taken(Cell)
  | not_one_cube
  | not_one_envelope
  | too_many_erasers
  | second_stamp(Face)

// The squares are in reading order, so two designs are equal whenever they look the same.
pub type Design {
  pub readonly width: Int,
  pub readonly height: Int,
  pub readonly squares: List<Thing?>,
}
  claim follows_the_rules(@width, @height, @squares)

pub spec fn follows_the_rules(width: Int, height: Int, squares: [Thing?]) -> Bool {
  4 <= width <= 10
    and 4 <= height <= 7
    and squares.size == 70
    and (every index, square in squares {
      square is none or (index % 10 < width and index / 10 < height)
    })
    and squares.count(square => square == :cube) == 1
    and squares.count(square => square == :envelope) == 1
    and squares.count(square => square == :eraser) <= 8
    and every face: Face { squares.count(square => face_of(square) == face) <= 1 }
}

fn face_of(square: Thing?) -> Face? {
  if square is some(:stamp(postage)) { postage.face } else { none }
}

fn cell_at(index: Int) -> Cell { Cell { x: index % most_width, y: index / most_width } }
fn index_of(cell: Cell) -> Int { cell.y * most_width + cell.x }

pub fn Design.new(width: Int, height: Int, take squares: List<Thing?>) -> Design fails Breach {
  require squares.size == square_count
  claim succeeds == follows_the_rules(width, height, squares)
  claim if succeeds {
    result.width == width and result.height == height and result.squares == squares
  }

  if not least_side <= width <= most_width { fail Breach.bad_width }
  if not least_side <= height <= most_height { fail Breach.bad_height }
  for index, square in squares {
    cell = cell_at(index)
    if square is not none and (cell.x >= width or cell.y >= height) { fail Breach.off_mat(cell) }
  }

  if squares.count(square => square == :cube) != 1 { fail Breach.not_one_cube }
  if squares.count(square => square == :envelope) != 1 { fail Breach.not_one_envelope }
  if squares.count(square => square == :eraser) > most_erasers { fail Breach.too_many_erasers }
  for face in Face.all {
    if squares.count(square => face_of(square) == face) > 1 { fail Breach.second_stamp(face) }
  }

  Design { width, height, squares }
}

fn postage_of(stamp: Stamp) -> Postage {
  Postage { face: stamp.requested, heading: stamp.heading, must_be_upright: stamp.must_be_upright }
}

// The desk has to be one that a maker could have laid out.
pub fn Design.of(desk: Desk) -> Design {
  var squares = List<Thing?>.filled(square_count, none)
  squares[index_of(desk.start)] = :cube
  squares[index_of(desk.envelope)] = :envelope
  for pin in desk.pins { squares[index_of(pin)] = :pin }
  for eraser in desk.erasers { squares[index_of(eraser)] = :eraser }
  for stamp in desk.stamps { squares[index_of(stamp.cell)] = :stamp(postage_of(stamp)) }

  Design(desk.width, desk.height, squares) catch _ { panic("the desk follows the rules") }
}

pub fn Design.blank() -> Design {
  (start, envelope) = (Cell { x: 1, y: 2 }, Cell { x: 6, y: 2 })
  Design.of(Desk { width: 8, height: 5, start, envelope, pins: [], erasers: [], stamps: [] })
}

pub fn Design.desk(self) -> Desk {
  claim result.width == @width and result.height == @height
  claim @thing_on(result.start) == :cube and @thing_on(result.envelope) == :envelope
  claim every cell: Cell { result.pins.has(cell) == (@thing_on(cell) == :pin) }
  claim every cell: Cell { result.erasers.has(cell) == (@thing_on(cell) == :eraser) }
  claim every stamp in result.stamps { @thing_on(stamp.cell) == :stamp(postage_of(stamp)) }
  claim every cell: Cell {
    if @thing_on(cell) is some(:stamp(_)) { result.stamps.any(stamp => stamp.cell == cell) }
  }

  var stamps = List<Stamp>()
  for index, square in @squares {
    some(:stamp(postage)) = square else continue
    stamps.push(Stamp {
      cell: cell_at(index),
      heading: postage.heading,
      requested: postage.face,
      must_be_upright: postage.must_be_upright,
    })
  }

  Desk {
    width: @width,
    height: @height,
    start: @cells_of(:cube)[0],
    envelope: @cells_of(:envelope)[0],
    pins: @cells_of(:pin),
    erasers: @cells_of(:eraser),
    stamps,
  }
}

fn Design.cells_of(self, thing: Thing) -> List<Cell> {
  var cells = List<Cell>()
  for index, square in @squares {
    if square == thing { cells.push(cell_at(index)) }
  }

  cells
}

pub fn Design.has(self, cell: Cell) -> Bool { 0 <= cell.x < @width and 0 <= cell.y < @height }

pub fn Design.thing_on(self, cell: Cell) -> Thing? {
  if @has(cell) { @squares[index_of(cell)] } else { none }
}

pub type Change =
  | place(cell: Cell, thing: Thing)
  | move(from: Cell, to: Cell)
  | remove(Cell)
  | restamp(cell: Cell, postage: Postage)
  | resize(width: Int, height: Int)

spec fn thing_after(before: Design, change: Change, cell: Cell) -> Thing? {
  was = before.thing_on(cell)
  match change {
    :place(at, thing) if cell == at => thing
    :move(from, to) if cell == to => before.thing_on(from)
    :move(from, _) if cell == from => none
    :remove(at) if cell == at => none
    :restamp(at, postage) if cell == at and was is some(:stamp(_)) => :stamp(postage)
    else => was
  }
}

pub fn Design.changed(self, change: Change) -> Design fails Breach {
  // A change does just what it says, and nothing is ever covered up or cut off.
  claim if succeeds {
    every cell: Cell { result.thing_on(cell) == thing_after(self, change, cell) }
  }

  claim if succeeds and change is :place(cell, _) { @thing_on(cell) is none }
  claim if succeeds and change is :move(from, to) { from == to or @thing_on(to) is none }
  claim if succeeds {
    (result.width, result.height)
      == if change is :resize(width, height) { (width, height) } else { (@width, @height) }
  }

  var squares = @squares
  match change {
    :place(cell, thing) => squares[@vacant(cell)] = thing
    :move(from, to) => if from != to { squares.swap(@on_mat(from), @vacant(to)) }
    :remove(cell) => squares[@on_mat(cell)] = none
    :restamp(cell, postage) => if @thing_on(cell) is some(:stamp(_)) {
      squares[index_of(cell)] = :stamp(postage)
    }
    :resize(width, height) => return Design(width, height, squares)
  }

  Design(@width, @height, squares)
}

fn Design.on_mat(self, cell: Cell) -> Int {
  if not @has(cell) { fail Breach.off_mat(cell) }
  index_of(cell)
}

fn Design.vacant(self, cell: Cell) -> Int {
  if @thing_on(cell) is not none { fail Breach.taken(cell) }
  @on_mat(cell)
}
