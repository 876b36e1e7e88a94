// The eleven nets of the cube, and every way to lay one down around it.
import ./cube { Cube, Pose }
import ./grid { Cell, Heading, origin }
import ./sheet { Sheet }

pub table Net | title: Str | picture: Str {
  cross       | "Cross"    | ".#../####/.#.."
  hammer      | "Hammer"   | "#.../####/#..."
  key         | "Key"      | "#.../####/.#.."
  dog         | "Dog"      | "#.../####/..#."
  crank       | "Crank"    | "#.../####/...#"
  glider      | "Glider"   | ".#../####/..#."
  swan        | "Swan"     | "##../.###/.#.."
  duck        | "Duck"     | "##../.###/..#."
  snake       | "Snake"    | "##../.###/...#"
  stairs      | "Stairs"   | "##../.##./..##"
  bolt        | "Bolt"     | "###../..###"
}

pub fn Net.cells(self) -> List<Cell> {
  var cells = List<Cell>()
  for y, row in @picture.split('/').list() {
    for x, mark in row.bytes {
      if mark == '#' { cells.push(Cell { x, y }) }
    }
  }

  cells
}

// A net as it would lie on the desk. Its squares are measured from the cube, and kept sorted so
// that two layouts are equal whenever they cover the same ground.
pub type Layout { pub readonly net: Net, pub readonly offsets: List<Cell> }

fn Layout.moved(self, move: fn(Cell) -> Cell) -> Layout {
  Layout { net: @net, offsets: @offsets.map(move).sorted() }
}

// A quarter turn clockwise, around the cube.
pub fn Layout.turned(self) -> Layout { @moved(cell => Cell { x: -cell.y, y: cell.x }) }

// The mirror image, with north and south swapped.
pub fn Layout.flipped(self) -> Layout { @moved(cell => Cell { x: cell.x, y: -cell.y }) }

// The six places that it can slide to, each with another of its squares under the cube.
fn Layout.slides(self) -> List<Layout> { @offsets.map(base => @moved(cell => cell.minus(base))) }

// Slides it as near to `shift` as it can go without leaving the cube behind.
pub fn Layout.slid(self, shift: Cell) -> Layout {
  base = @offsets.min_by(offset => offset.plus(shift).distance_squared(origin))
    else panic("a layout has squares")
  @moved(cell => cell.minus(base))
}

pub fn Layout.cells(self, from: Cell) -> List<Cell> { @offsets.map(offset => from.plus(offset)) }

pub fn Layout.open(self, cube: Cube) -> Sheet {
  claim result.base().cube() == cube

  Sheet.open(cube, @cells(cube.cell)) else panic("every layout folds into a cube")
}

fn layouts_of(net: Net) -> List<Layout> {
  var found = List<Layout>()
  var drawn = Layout { net, offsets: net.cells() }
  for _ in 0..4 {
    for layout in drawn.slides() + drawn.flipped().slides() {
      if not found.has(layout) { found.push(layout) }
    }

    drawn = drawn.turned()
  }

  found
}

pub const layouts: List<Layout> = Net.all.flat_map(layouts_of)

// What follows is worked out by the build, for every case that there is.

fn every_pose() -> List<Pose> {
  var found: List<Pose> = [Pose()]
  var index = 0
  while index < found.size {
    for heading in Heading.all {
      pose = found[index].across(heading)
      if not found.has(pose) { found.push(pose) }
    }

    index += 1
  }

  found
}

// Whether the layout folds around each of its squares, to a cube that would open out just as it
// lay.
fn folds_and_reopens(layout: Layout, pose: Pose) -> Bool {
  sheet = Sheet.open(Cube { cell: origin, pose }, layout.offsets) else return false
  sheet.squares.all(kept => {
    again = Sheet.open(kept.cube(), layout.offsets) else return false
    sheet.squares.all(square => again.square_at(square.cell)?.pose == square.pose)
  })
}

fn stays_listed(layout: Layout) -> Bool {
  layouts.has(layout.turned())
    and layouts.has(layout.flipped())
    and layout.slides().all(slide => layouts.has(slide))
}

const poses: List<Pose> = every_pose()
const all_fold: Bool = layouts.all(layout => poses.all(pose => folds_and_reopens(layout, pose)))
const all_stay_listed: Bool = layouts.all(stays_listed)

pub proof fn every_offered_shape_folds_into_a_cube() {
  claim poses.size == 24 and all_fold
  claim all_stay_listed
}
