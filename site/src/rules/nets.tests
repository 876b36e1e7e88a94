// A cube's faces can be joined by five creases in 384 ways, and each way is one layout.
expect Net.all.size == 11 and layouts.size == 384 and poses.size == 24
expect Set.of(layouts.map(layout => copy layout.offsets)).size == 384

// Every way to join six squares edge to edge, with one of them at the origin.
fn hexominoes() -> Set<List<Cell>> {
  var shapes = Set<List<Cell>>()
  shapes.add([origin])
  for _ in 0..5 {
    var grown = Set<List<Cell>>()
    for shape in shapes {
      for cell in shape.flat_map(cell => Heading.all.map(heading => cell.step(heading))) {
        if not shape.has(cell) { grown.add((shape + [cell]).sorted()) }
      }
    }

    shapes = grown
  }

  shapes
}

test "of all the shapes of six squares, just the offered ones fold into a cube" {
  shapes = hexominoes()
  expect shapes.size == 216 * 6
  for shape in shapes {
    is_offered = layouts.any(layout => layout.offsets == shape)
    expect (Sheet.open(Cube { cell: origin }, shape) is not none) == is_offered
  }
}

fn cells_at(points: [(Int, Int)]) -> List<Cell> { points.map(((x, y)) => Cell { x, y }).sorted() }

test "the cross shows the faces that a paper one does" {
  offsets = cells_at([(0, 0), (1, 0), (2, 0), (3, 0), (1, -1), (1, 1)])
  sheet = Layout { net: :cross, offsets }.open(Cube { cell: Cell { x: 2, y: 5 } })
  expect sheet.squares.map(square => "{square.cell.x},{square.cell.y} {square.face().name}")
    == ["2,5 green", "3,5 blue", "3,4 violet", "4,5 red", "3,6 yellow", "5,5 orange"]
}

test "a layout turns clockwise, flips north to south, and slides only as far as the cube allows" {
  dog = Layout { net: :dog, offsets: cells_at([(0, 0), (0, 1), (1, 1), (2, 1), (3, 1), (2, 2)]) }
  expect dog.turned().offsets == cells_at([(0, 0), (-1, 0), (-1, 1), (-1, 2), (-1, 3), (-2, 2)])
  expect dog.flipped().offsets == cells_at([(0, 0), (0, -1), (1, -1), (2, -1), (3, -1), (2, -2)])
  expect dog.slid(Cell { x: -9, y: -1 }).offsets
    == cells_at([(-3, -1), (-3, 0), (-2, 0), (-1, 0), (0, 0), (-1, 1)])
  expect dog.slid(origin) == dog
}

test "the build would refuse a shape that doesn't fold, or a list that lacks a turn" {
  block = Shape { net: :cross, offsets: cells_at([(0, 0), (0, 1), (1, 0), (1, 1), (2, 0), (2, 1)]) }
  expect Catalog.of(block.slides() + block.turned().slides()) is none
  expect Catalog.of(shapes_of(:dog)) is not none and Catalog.of(shapes_of(:dog)[1..]) is none
}
