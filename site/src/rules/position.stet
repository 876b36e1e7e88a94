// The search tries just one of the journeys that reach a position. This proves that the others
// could have done no better.
import ./cube { Cube }
import ./desk { Desk }
import ./erasers { is_row, pushed, pushed_by }
import ./grid { Cell, Heading }
import ./journey { Journey }
import ./nets { Layout }
import ./sheet { Square }

// All that matters to the rest of a closed cube's journey, if it hasn't spoiled a stamp.
pub type Position { pub cube: Cube, erasers: List<Cell>, collected: List<Bool> }

pub fn position_of(journey: Journey) -> Position {
  Position {
    cube: journey.cube,
    erasers: journey.erasers.filter(eraser => journey.desk.has(eraser)).sorted(),
    collected: journey.stamps.map(stamp => stamp.stuck is not none),
  }
}

// All that matters to which moves are allowed.
pub type Footing { cell: Cell, erasers: List<Cell> }

pub fn Position.footing(take self) -> Footing { Footing { cell: @cube.cell, erasers: @erasers } }

spec fn agree_on_mat(a: [Cell], b: [Cell], desk: Desk) -> Bool {
  every cell: Cell {
    if desk.has(cell) { a.has(cell) == b.has(cell) }
  }
}

// They may differ in how they came, in which eraser is which, in the erasers that have left the
// mat, and in how a stamp is turned if that's free.
spec fn are_alike(a: Journey, b: Journey) -> Bool {
  a.desk == b.desk
    and a.cube == b.cube
    and a.sheet == b.sheet
    and agree_on_mat(a.erasers, b.erasers, a.desk)
    and every i, stamp in a.stamps { stamp.status() == b.stamps[i].status() }
}

pub proof fn journeys_at_one_position_are_alike(a: Journey, b: Journey) {
  require a.desk == b.desk and a.sheet is none and b.sheet is none
  require a.spoiled_stamp() is none and b.spoiled_stamp() is none
  claim if position_of(a) == position_of(b) { are_alike(a, b) }
}

// So the search can tell where a closing leads without making it.
pub proof fn closing_moves_only_the_cube(open: Journey, cell: Cell) {
  claim if open.closed(cell) is some(after) and open.sheet?.square_at(cell) is some(kept) {
    position_of(after) == Position { ..position_of(open), cube: kept.cube() }
  }
}

pub proof fn they_unfold_alike(a: Journey, b: Journey, layout: Layout) {
  require are_alike(a, b) and a.sheet is none
  claim if a.unfolded(layout) returns after { are_alike(after, b.unfolded(layout)) }

  if a.unfolded(layout) succeeds {
    landings_agree(a.erasers, b.erasers, layout.open(a.cube).squares, a.desk)
  }
}

pub proof fn they_close_and_arrive_alike(a: Journey, b: Journey, cell: Cell) {
  require are_alike(a, b)
  claim if a.closed(cell) is some(after) {
    b.closed(cell) is some(other) and are_alike(after, other)
  }

  claim a.is_delivered() == b.is_delivered()
}

// The search drops these journeys too.
pub proof fn a_spoiled_journey_never_arrives(journey: Journey, layout: Layout, cell: Cell) {
  require journey.spoiled_stamp() is not none
  claim not journey.is_delivered()
  claim if journey.closed(cell) is some(after) { after.spoiled_stamp() is not none }
  claim if journey.sheet is none and journey.unfolded(layout) returns after {
    after.spoiled_stamp() is not none
  }
}

proof fn landings_agree(a: [Cell], b: [Cell], squares: [Square], desk: Desk) {
  require agree_on_mat(a, b, desk) and every square in squares { desk.has(square.cell) }
  claim agree_on_mat(pushed_by(a, squares), pushed_by(b, squares), desk)

  if squares.last() is some(last) {
    earlier = squares[..squares.size - 1]
    landings_agree(a, b, earlier, desk)
    if last.crease is some(crease) {
      // Each has every eraser on the mat that the other has.
      pushes_agree(pushed_by(a, earlier), pushed_by(b, earlier), last.cell, crease.heading, desk)
      pushes_agree(pushed_by(b, earlier), pushed_by(a, earlier), last.cell, crease.heading, desk)
    }
  }
}

proof fn pushes_agree(a: [Cell], b: [Cell], cell: Cell, heading: Heading, desk: Desk) {
  require agree_on_mat(a, b, desk) and desk.has(cell)
  claim every i, now in pushed(a, cell, heading) {
    if desk.has(now) { pushed(b, cell, heading).has(now) }
  } by {
    prove desk.has(a[i]) and b.has(a[i])

    // A row that has both its ends on the mat lies wholly on it.
    prove is_row(a, cell, a[i], heading) == is_row(b, cell, a[i], heading)
  }
}
