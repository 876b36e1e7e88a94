// The rules track faces with a small table, and the picture bends real hinges. These tests hold
// each to the other.
import ../rules/cube { Face }
import ../rules/grid { Heading, origin }

fn is_near(a: Point, b: Point) -> Bool { (a - b).dot(a - b) < 1e-12 }

// The way that the rules say a face looks.
fn outward(cube: Cube, face: Face) -> Point {
  heading = cube.pose.heading_of(face)
    else return Point { z: if face == cube.pose.down { -1.0 } else { 1.0 } }
  Point { x: F64(heading.dx), y: F64(heading.dy) }
}

test "bending the creases puts every face, and every edge of it, where the rules say" {
  for layout in layouts {
    sheet = layout.open(Cube { cell: origin })
    for kept in sheet.squares {
      middle = center_of(kept.cell) + Point { z: 0.5 }
      for panel in panels_of(sheet.hung_from(kept.cube()), 0.0) {
        as_it_lay = sheet.square_at(panel.square.cell) else panic("it's the same paper")
        expect is_near(panel.plate.center, middle + outward(kept.cube(), as_it_lay.face()) / 2.0)
        expect is_near(panel.plate.east, outward(kept.cube(), as_it_lay.pose.side(:east)))
        expect is_near(panel.plate.south, outward(kept.cube(), as_it_lay.pose.side(:south)))
      }
    }
  }
}

test "open paper lies flat on its cells, and never dips below the desk on the way" {
  for layout in layouts {
    sheet = layout.open(Cube { cell: origin })
    for panel in panels_of(sheet, 1.0) {
      expect is_near(panel.plate.center, center_of(panel.square.cell))
    }

    for tenths in 0..10 {
      expect panels_of(sheet, F64(tenths) / 10.0).all(panel => panel.plate.center.z > -1e-9)
    }
  }
}

test "at the start, the red top and the yellow and blue sides can be seen" {
  seen = outside_of(Cube { cell: origin }).map(panel => "{panel.square.face().name}")
  expect seen.sorted() == ["blue", "red", "yellow"]
}

test "an eraser slides from where it was to just past the last flap in its row" {
  cells = [(0, 0), (1, 0), (2, 0), (3, 0), (1, -1), (1, 1)].map(((x, y)) => Cell { x, y })
  cross = Sheet.open(Cube { cell: origin }, cells) else panic("that's a net")
  eraser = Cell { x: 1, y: 0 }
  expect sliding_erasers([eraser], cross, 0.0) == [Point { x: 1.0 }]
  expect 1.0 < sliding_erasers([eraser], cross, 0.4)[0].x < 4.0
  expect sliding_erasers([eraser], cross, 1.0) == [Point { x: 4.0 }]
}
