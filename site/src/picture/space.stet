// Points above the desk, and where the camera sees them. The camera has no perspective, so any flat
// thing can be drawn face on, and put in its place by one SVG matrix.
import math { pi }
import ../rules/grid { Cell, Heading }

// It's measured in squares: x to the east, y to the south and z up.
pub data Point { x: F64 = 0.0, y: F64 = 0.0, z: F64 = 0.0 }
pub Point is vector

pub fn Point.dot(self, other: Point) -> F64 { @x * other.x + @y * other.y + @z * other.z }

// Turns it about the origin, once end over end for each two turns about the upright.
pub fn Point.tumbled(self, angle: F64) -> Point {
  y = @y * angle.cos() - @z * angle.sin()
  z = @y * angle.sin() + @z * angle.cos()
  spin = angle * 2.0
  Point { x: @x * spin.cos() - y * spin.sin(), y: @x * spin.sin() + y * spin.cos(), z }
}

pub fn center_of(cell: Cell) -> Point { Point { x: F64(cell.x), y: F64(cell.y) } }

// A square is this many SVG units across.
const scale = 100.0

const yaw = 13.0 * pi / 180.0
const pitch = 52.0 * pi / 180.0
const nearer = Point { x: yaw.sin(), y: yaw.cos() }
const screen_right = Point { x: yaw.cos(), y: -yaw.sin() }
const screen_down = nearer * pitch.sin() - Point { z: pitch.cos() }
const toward_camera = nearer * pitch.cos() + Point { z: pitch.sin() }
const toward_lamp = Point { x: -0.42, y: 0.2, z: 0.885 }

pub fn Point.screen_x(self) -> F64 { @dot(screen_right) * scale }
pub fn Point.screen_y(self) -> F64 { @dot(screen_down) * scale }
pub fn Point.on_screen(self) -> Text { "{@screen_x().to_fixed(1)} {@screen_y().to_fixed(1)}" }
pub fn Point.nearness(self) -> F64 { @dot(toward_camera) }

// Where the lamp throws its shadow on the desk.
pub fn Point.shadow(self) -> Point { self - toward_lamp * (@z / toward_lamp.z) }

// A square in space. Its axes are named for where they point when it lies on the desk.
pub data Plate {
  center: Point,
  east: Point = Point { x: 1.0 },
  south: Point = Point { y: 1.0 },
  up: Point = Point { z: 1.0 },
}

// The plate that's hinged to one edge of this, and lifted by `angle`.
pub fn Plate.hinged(self, heading: Heading, angle: F64) -> Plate {
  flat = @east * F64(heading.dx) + @south * F64(heading.dy)
  lifted = flat * angle.cos() + @up * angle.sin()
  Plate {
    center: @center + (flat + lifted) / 2.0,
    east: @east + (lifted - flat) * F64(heading.dx),
    south: @south + (lifted - flat) * F64(heading.dy),
    up: @up * angle.cos() - flat * angle.sin(),
  }
}

// Puts a drawing that runs from -50 to 50 each way onto the plate.
pub fn Plate.transform(self) -> Text {
  "matrix({matrix_column(@east)} {matrix_column(@south)} {@center.on_screen()})"
}

fn matrix_column(axis: Point) -> Text {
  "{axis.dot(screen_right).to_fixed(4)} {axis.dot(screen_down).to_fixed(4)}"
}

pub fn lying_on(cell: Cell) -> Text { Plate { center: center_of(cell) }.transform() }

// The side that lies against the desk is the outside of the cube.
pub fn Plate.shows_outside(self) -> Bool { @up.nearness() < 0.0 }

// How dark the side that's seen is, from 0 to 1.
pub fn Plate.shade(self) -> F64 {
  seen = if @shows_outside() { -@up } else { @up }
  (toward_lamp.z - seen.dot(toward_lamp)).clamp(0.0, 2.0) / 2.0
}

// The corners of its shadow, as the points of an SVG polygon.
pub fn Plate.shadow(self) -> Text {
  [@east + @south, @east - @south, -@east - @south, @south - @east]
    .map(diagonal => (@center + diagonal / 2.0).shadow().on_screen())
    .join(" ")
}
