// The squares of the desk, and the four ways to go from one to the next.
import json { Json }

// x grows to the east, and y to the south.
pub data Cell { x: Int, y: Int }
pub Cell is Ordered
pub Cell is Json

pub const origin = Cell { x: 0, y: 0 }

pub table Heading | dx: Int | dy: Int {
  north           | 0       | -1
  east            | 1       | 0
  south           | 0       | 1
  west            | -1      | 0
}

pub table Heading.reversed(self) -> Heading {
  :north => :south
  :east  => :west
  :south => :north
  :west  => :east
}

pub fn Cell.step(self, heading: Heading) -> Cell { Cell { x: @x + heading.dx, y: @y + heading.dy } }

// Whether this cell is `start`, or lies straight ahead of it.
pub fn Cell.is_along(self, start: Cell, heading: Heading) -> Bool {
  match heading {
    :north => @x == start.x and @y <= start.y
    :east => @y == start.y and @x >= start.x
    :south => @x == start.x and @y >= start.y
    :west => @y == start.y and @x <= start.x
  }
}

pub fn Cell.plus(self, other: Cell) -> Cell { Cell { x: @x + other.x, y: @y + other.y } }
pub fn Cell.minus(self, other: Cell) -> Cell { Cell { x: @x - other.x, y: @y - other.y } }

pub fn Cell.distance_squared(self, other: Cell) -> Int {
  (@x - other.x).pow(2) + (@y - other.y).pow(2)
}
