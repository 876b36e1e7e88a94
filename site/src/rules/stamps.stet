// Stamps lie gum side up, so each sticks to the outside of the first flap that lands on it.
import ./cube { Face, Pose }
import ./grid { Cell, Heading }
import ./sheet { Sheet }

// Where a stamp is on the cube: on `face`, with its top toward the edge that's shared with `top`.
// Neither depends on how the cube is standing, or on whether it's open.
pub data Stuck { face: Face, top: Face }

pub data Stamp {
  cell: Cell,        // Where it lay at the start.
  heading: Heading,  // The way that its top pointed there.
  requested: Face,
  must_be_upright: Bool = false,
  stuck: Stuck? = none,
}

pub type Status = loose | placed | on_wrong_face | crooked

pub fn Stamp.status(self) -> Status {
  stuck = @stuck else return :loose
  if stuck.face != @requested { return :on_wrong_face }
  if @must_be_upright and stuck.top != stuck.face.top() { :crooked } else { :placed }
}

// A stamp never comes off, so one that's stuck wrongly spoils the journey.
pub fn Stamp.is_spoiled(self) -> Bool { @status() is :on_wrong_face | :crooked }

// The stamp once this sheet has been opened on the desk.
pub fn Stamp.under(self, sheet: Sheet) -> Stamp {
  claim result == Stamp { ..self, stuck: result.stuck }
  claim if @stuck is not none or not sheet.covers(@cell) { result == self }

  // It sticks to the square that's over it, and still points the way that it did on the desk.
  claim if @stuck is none and sheet.square_at(@cell) is some(square) {
    result.stuck is some(stuck)
      and stuck.face == square.face()
      and square.pose.heading_of(stuck.top) == @heading
  }

  if @stuck is not none { return self }
  square = sheet.square_at(@cell) else return self
  Stamp { ..self, stuck: Stuck { face: square.face(), top: square.pose.side(@heading) } }
}
