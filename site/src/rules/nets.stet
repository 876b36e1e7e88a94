// The eleven nets of the cube, and every way to lay one down around it.
import ./cube { Cube, Pose }
import ./grid { Cell, Heading, origin }
import ./sheet { Sheet }

pub table Net | title: Str | picture: Str {
  cross       | "Cross"    | ".#../####/.#.."
  hammer      | "Hammer"   | "#.../####/#..."
  key         | "Key"      | "#.../####/.#.."
  dog         | "Dog"      | "#.../####/..#."
  crank       | "Crank"    | "#.../####/...#"
  glider      | "Glider"   | ".#../####/..#."
  swan        | "Swan"     | "##../.###/.#.."
  duck        | "Duck"     | "##../.###/..#."
  snake       | "Snake"    | "##../.###/...#"
  stairs      | "Stairs"   | "##../.##./..##"
  bolt        | "Bolt"     | "###../..###"
}

pub fn Net.cells(self) -> List<Cell> {
  var cells = List<Cell>()
  for y, row in @picture.split('/').list() {
    for x, mark in row.bytes {
      if mark == '#' { cells.push(Cell { x, y }) }
    }
  }

  cells
}

// A net as it would lie on the desk. Its squares are measured from the cube, and kept sorted so
// that two shapes are equal whenever they cover the same ground.
data Shape { net: Net, offsets: List<Cell> }

fn Shape.moved(self, move: fn(Cell) -> Cell) -> Shape {
  Shape { net: @net, offsets: @offsets.map(move).sorted() }
}

fn Shape.turned(self) -> Shape { @moved(cell => Cell { x: -cell.y, y: cell.x }) }
fn Shape.flipped(self) -> Shape { @moved(cell => Cell { x: cell.x, y: -cell.y }) }
fn Shape.based_on(self, base: Cell) -> Shape { @moved(cell => cell.minus(base)) }

// The six places that it can slide to, each with another of its squares under the cube.
fn Shape.slides(self) -> List<Shape> { @offsets.map(base => @based_on(base)) }

fn shapes_of(net: Net) -> List<Shape> {
  var found = List<Shape>()
  var drawn = Shape { net, offsets: net.cells() }
  for _ in 0..4 {
    for shape in drawn.slides() + drawn.flipped().slides() {
      if not found.has(shape) { found.push(shape) }
    }

    drawn = drawn.turned()
  }

  found
}

fn every_pose() -> List<Pose> {
  var found: List<Pose> = [Pose()]
  var index = 0
  while index < found.size {
    for heading in Heading.all {
      pose = found[index].across(heading)
      if not found.has(pose) { found.push(pose) }
    }

    index += 1
  }

  found
}

fn Shape.folds(self, pose: Pose) -> Bool {
  Sheet.open(Cube { cell: origin, pose }, @offsets) is some(sheet) and sheet.opens_outward()
}

// Shapes that fold however the cube stands, and that no turn, flip or slide leads out of.
type Catalog { shapes: List<Shape> }
  claim every shape in @shapes {
    every pose: Pose { shape.folds(pose) }
  }
  claim every shape in @shapes { @shapes.has(shape.turned()) }
  claim every shape in @shapes { @shapes.has(shape.flipped()) }
  claim every shape in @shapes {
    every base in shape.offsets { @shapes.has(shape.based_on(base)) }
  }

fn Catalog.of(shapes: [Shape]) -> Catalog? {
  for shape in shapes {
    if not poses.all(pose => shape.folds(pose)) { return none }
    if not shapes.has(shape.turned()) or not shapes.has(shape.flipped()) { return none }
    if not shape.offsets.all(base => shapes.has(shape.based_on(base))) { return none }
  }

  prove every pose: Pose { poses.has(pose) }
  Catalog { shapes }
}

// These are worked out by the build, so a shape that didn't fold would never reach a player.
pub const poses: List<Pose> = every_pose()
const catalog: Catalog = Catalog.of(Net.all.flat_map(shapes_of)) else panic("every net folds")

// A shape that can be offered. However it's turned, flipped or slid, it's one of those that the
// build has folded.
pub type Layout { pub readonly net: Net, pub readonly offsets: List<Cell> }
  claim catalog.shapes.has(Shape { net: @net, offsets: @offsets })

// No layout is left out.
type Offer { layouts: List<Layout> }
  claim every layout: Layout { @layouts.has(layout) }

const offer: Offer = Offer { layouts: catalog.shapes.map(shape => shape.offered()) }
pub const layouts: List<Layout> = offer.layouts

fn Shape.offered(self) -> Layout {
  proved require catalog.shapes.has(self)

  Layout { net: @net, offsets: @offsets }
}

// It looks among the layouts, so that the page needn't download the catalog as well.
pub fn find_layout(net: Net, offsets: [Cell]) -> Layout? {
  claim every layout: Layout {
    (result == layout) == (layout.net == net and layout.offsets == offsets)
  }

  prove layouts == offer.layouts
  layouts.first_where(layout => layout.net == net and layout.offsets == offsets)
}

fn Layout.shape(self) -> Shape { Shape { net: @net, offsets: @offsets } }

// A quarter turn clockwise, around the cube.
pub fn Layout.turned(self) -> Layout { @shape().turned().offered() }

// The mirror image, with north and south swapped.
pub fn Layout.flipped(self) -> Layout { @shape().flipped().offered() }

// Slides it as near to `shift` as it can go without leaving the cube behind.
pub fn Layout.slid(self, shift: Cell) -> Layout {
  base = @offsets.min_by(offset => offset.plus(shift).distance_squared(origin))
    else panic("a layout has squares")
  @shape().based_on(base).offered()
}

pub fn Layout.cells(self, from: Cell) -> List<Cell> { @offsets.map(offset => from.plus(offset)) }

// It's opened at the origin, just as the build opened it, and then shifted to the cube.
pub fn Layout.open(self, cube: Cube) -> Sheet {
  claim never panics except [Cell.step, Cell.plus]
  claim result.base().cube() == cube and result.opens_outward()
  claim every square in result.squares { @cells(cube.cell).has(square.cell) }

  sheet = Sheet.open(Cube { cell: origin, pose: cube.pose }, @offsets)
    else panic("every layout folds into a cube")
  sheet.shifted(cube.cell)
}
