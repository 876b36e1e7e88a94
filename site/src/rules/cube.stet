// The cube's six faces, and the 24 ways that it can stand.
import ./grid { Cell, Heading }

// Each face is printed with the outline of the stamp that belongs on it. x, y and z are the way
// that it looks when a journey starts: to the east, to the south and up.
pub table Face | motif: Str | x: Int | y: Int | z: Int {
  red          | "heart"    | 0      | 0      | 1
  orange       | "balloon"  | -1     | 0      | 0
  yellow       | "crown"    | 0      | 1      | 0
  green        | "fir"      | 0      | 0      | -1
  blue         | "anchor"   | 1      | 0      | 0
  violet       | "tulip"    | 0      | -1     | 0
}

pub table Face.opposite(self) -> Face {
  :red    => :green
  :green  => :red
  :orange => :blue
  :blue   => :orange
  :yellow => :violet
  :violet => :yellow
}

// The neighbor that the top of this face's printed outline points to.
pub table Face.top(self) -> Face {
  :red or :green => :violet
  _              => :red
}

pub fn Face.touches(self, other: Face) -> Bool { other != self and other != @opposite() }

claim every face: Face { face.touches(face.top()) }

// Whether three faces meet at a corner in this order on the real cube, and not in its mirror image.
fn meet_in_order(down: Face, north: Face, east: Face) -> Bool {
  east.x == north.y * down.z - north.z * down.y
    and east.y == north.z * down.x - north.x * down.z
    and east.z == north.x * down.y - north.y * down.x
}

// Which way the cube is turned. No folding can turn it inside out.
pub type Pose { pub readonly down: Face, north: Face, east: Face }
  claim meet_in_order(@down, @north, @east)

pub fn Pose.new() -> Pose { Pose { down: :green, north: :violet, east: :blue } }

// The face on the side of the cube that looks this way.
pub fn Pose.side(self, heading: Heading) -> Face {
  claim @down.touches(result)

  match heading {
    :north => @north
    :east => @east
    :south => @north.opposite()
    :west => @east.opposite()
  }
}

// The way that a face looks, or none if it's the top or the bottom.
pub fn Pose.heading_of(self, face: Face) -> Heading? {
  claim every heading: Heading { (result == heading) == (@side(heading) == face) }

  Heading.all.first_where(heading => @side(heading) == face)
}

// How the cube would stand if it let down one side, and then closed around that.
pub fn Pose.across(self, heading: Heading) -> Pose {
  claim result.down == @side(heading)

  down = @side(heading)
  match heading {
    :north => Pose { down, north: @down.opposite(), east: @east }
    :south => Pose { down, north: @down, east: @east }
    :east => Pose { down, north: @north, east: @down.opposite() }
    :west => Pose { down, north: @north, east: @down }
  }
}

// A crease joins the same two edges, whichever of its squares stays put.
pub proof fn a_crease_folds_both_ways(pose: Pose, heading: Heading) {
  claim pose.across(heading).across(heading.reversed()) == pose
}

pub data Cube { cell: Cell, pose: Pose = Pose() }
