// A second, plain version of the game, written from the README. It takes the list of shapes from
// the real one, but none of its moves, and its search merges two states only if they're equal.
import random
import ./cube { Face }
import ./desk { Desk }
import ./grid { Cell, Heading }
import ./journey { Journey }
import ./nets { layouts }
import ./stamps { Stamp, Stuck }

// The sides are in the order north, east, south, west.
data Die { cell: Cell, down: Face, up: Face, sides: [Face; 4] }

fn beside(cell: Cell, side: Int) -> Cell {
  Cell { x: cell.x + [0, 1, 0, -1][side], y: cell.y + [-1, 0, 1, 0][side] }
}

fn Die.rolled(self, side: Int) -> Die {
  behind = (side + 2) % 4
  var sides = @sides
  sides[side] = @up
  sides[behind] = @down
  Die { cell: beside(@cell, side), down: @sides[side], up: @sides[behind], sides }
}

data State { die: Die, erasers: List<Cell>, stuck: List<Stuck?> }

fn first_state(desk: Desk) -> State {
  State {
    die: Die {
      cell: desk.start,
      down: :green,
      up: :red,
      sides: [:violet, :blue, :yellow, :orange],
    },
    erasers: desk.erasers,
    stuck: desk.stamps.map(stamp => stamp.stuck),
  }
}

fn push(edit erasers: List<Cell>, cell: Cell, side: Int, pins: [Cell]) -> Bool {
  index = erasers.find(cell) else return true
  next = beside(cell, side)
  if pins.has(next) or not push(edit erasers, next, side, pins) { return false }
  erasers[index] = next
  true
}

// What a folding by way of this shape can lead to: a state for each flap, or none if it's refused.
fn State.foldings(self, desk: Desk, offsets: [Cell]) -> List<State> {
  var bare = List<Cell>()
  for offset in offsets {
    cell = Cell { x: @die.cell.x + offset.x, y: @die.cell.y + offset.y }
    is_on_mat = 0 <= cell.x < desk.width and 0 <= cell.y < desk.height
    if not is_on_mat or desk.pins.has(cell) { return [] }
    if cell != @die.cell { bare.push(cell) }
  }

  var dice: List<Die> = [@die], erasers = @erasers, stuck = @stuck
  for index in 0..6 {
    for side in 0..4 {
      die = dice[index].rolled(side)
      _ = bare.remove(bare.find(die.cell) else continue)
      if not push(edit erasers, die.cell, side, desk.pins) { return [] }
      for i, stamp in desk.stamps {
        if stamp.cell == die.cell and stuck[i] is none {
          stuck[i] = Stuck { face: die.down, top: die.sides[Int(stamp.heading)] }
        }
      }

      dice.push(die)
    }
  }

  dice[1..].map(die => State { die, erasers, stuck })
}

fn State.has_wrong_stamp(self, desk: Desk) -> Bool {
  for i, stamp in desk.stamps {
    stuck = @stuck[i] else continue
    upright: Face = if stuck.face is :red | :green { :violet } else { :red }
    if stuck.face != stamp.requested or (stamp.must_be_upright and stuck.top != upright) {
      return true
    }
  }

  false
}

// This is none if the cube can't be delivered.
pub fn fewest_foldings(desk: Desk) -> Int? { fewest_from(desk, [first_state(desk)]) }

// The same, from a journey that has spoiled no stamp. Closing open paper costs nothing.
pub fn fewest_foldings_left(journey: Journey) -> Int? {
  sheet = journey.sheet else return fewest_from(journey.desk, [state_of(journey)])
  fewest_from(
    journey.desk,
    sheet.squares.filter_map(square => journey.closed(square.cell)).map(state_of),
  )
}

fn State.has_arrived(self, desk: Desk) -> Bool {
  @die.cell == desk.envelope and not @stuck.has(none)
}

fn fewest_from(desk: Desk, starts: [State]) -> Int? {
  if starts.any(state => state.has_arrived(desk)) { return 0 }
  var latest: List<State> = starts, seen = Set<State>(), count = 0
  while not latest.is_empty() {
    count += 1
    for state in replace(edit latest, []) {
      for next in layouts.flat_map(layout => state.foldings(desk, layout.offsets)) {
        if next.has_wrong_stamp(desk) { continue }
        if next.has_arrived(desk) { return count }
        if seen.add(next) { latest.push(next) }
      }
    }
  }

  none
}

// Whether this stamp could go on as requested, if it had the desk to itself but for the pins.
pub fn could_go_on(stamp: Stamp, desk: Desk) -> Bool {
  bare = Desk { ..desk, erasers: [], stamps: [stamp] }
  var waiting: List<State> = [first_state(bare)], seen = Set<State>()
  while waiting.pop() is some(state) {
    for next in layouts.flat_map(layout => state.foldings(bare, layout.offsets)) {
      if next.has_wrong_stamp(bare) { continue }
      if not next.stuck.has(none) { return true }
      if seen.add(next) { waiting.push(next) }
    }
  }

  false
}

// Each thing is dealt a square of its own.
pub fn random_desk(
  seed: u32,
  width: Int,
  height: Int,
  pins: Int,
  erasers: Int,
  stamps: Int,
) -> Desk {
  var rng = random.new(seed)
  var cells = List.filled_by(width * height, i => Cell { x: i % width, y: i / width })
  rng.shuffle(edit cells)
  Desk {
    width,
    height,
    start: cells[0],
    envelope: cells[1],
    pins: cells[2..][..pins],
    erasers: cells[2 + pins..][..erasers],
    stamps: cells[2 + pins + erasers..][..stamps].map(cell => Stamp {
      cell,
      heading: Heading.all[rng.below(4)],
      requested: Face.all[rng.below(6)],
      must_be_upright: rng.below(3) == 0,
    }),
  }
}

fn state_of(journey: Journey) -> State {
  pose = journey.cube.pose
  sides = [pose.side(:north), pose.side(:east), pose.side(:south), pose.side(:west)]
  State {
    die: Die { cell: journey.cube.cell, down: pose.down, up: pose.down.opposite(), sides },
    erasers: journey.erasers,
    stuck: journey.stamps.map(stamp => stamp.stuck),
  }
}

test "all along a random journey, every possible folding does what the plain game says" (
  seed: u32,
) {
  desk = random_desk(seed, width: 7, height: 6, pins: 3, erasers: 9, stamps: 3)
  var journey = Journey(desk), rng = random.new(seed)
  expect state_of(journey) == first_state(desk)
  for _ in 0..6 {
    state = state_of(journey)
    expect (journey.spoiled_stamp() is not none) == state.has_wrong_stamp(desk)
    var onward = List<Journey>()
    for layout in layouts {
      open = journey.unfolded(layout) catch _ { continue }
      sheet = open.sheet else panic("it has just opened")
      onward.append(sheet.squares.filter_map(square => open.closed(square.cell)))
    }

    expect onward.map(state_of) == layouts.flat_map(layout => state.foldings(desk, layout.offsets))
    if onward.is_empty() { return }
    journey = onward[rng.below(onward.size)]
  }
}
