import random
import ./desk { Desk, name_of }
import ./levels { levels }
import ./nets { layouts }

// Reads a move, which names the five squares to unfold over, or the one to keep.
pub fn step_named(journey: Journey, move: Str) -> Step {
  cells = journey.desk.cells().filter(cell => move.words().list().has(name_of(cell)))
  if cells is [kept] { return :close(kept) }
  :unfold(
    layouts.first_where(layout => cells.all(cell => layout.cells(journey.cube.cell).has(cell)))
      else panic("no shape lies that way")
  )
}

pub fn route_on(number: Int, moves: [Str]) -> Route? {
  var route = Route(Journey(levels[number - 1].desk()))
  for move in moves { route = try route.then(step_named(route.end, move)) }
  route
}

// The moves that are allowed from here and spoil no stamp, and where each leads.
pub fn harmless_moves(journey: Journey) -> List<(Step, Journey)> {
  steps: List<Step> = if journey.sheet is some(sheet) {
    sheet.flaps().map(flap => Step.close(flap.cell))
  } else {
    journey.desk.clear_layouts(journey.cube.cell).map(layout => Step.unfold(layout))
  }

  steps
    .filter_map(step => (step, try after(journey, step)))
    .filter(((_, next)) => next.spoiled_stamp() is none)
}

// It spoils no stamp, and stops short of a delivery.
pub fn random_route(desk: Desk, seed: u32, steps: Int) -> Route {
  var route = Route(Journey(desk)), rng = random.new(seed)
  for _ in 0..steps {
    moves = harmless_moves(route.end).filter(((_, next)) => not next.is_delivered())
    if moves.is_empty() { break }
    route = route.then(moves[rng.below(moves.size)].0) else panic("it's allowed")
  }

  route
}

test "a route ends where its steps lead, and counts only its own unfoldings" {
  open = route_on(10, ["A5 B4 B6 C5 D5", "D5", "E5 F5 F6 G6 H6"]) else panic("it's allowed")
  expect open.steps.size == 3 and open.foldings() == 2
  expect open.end.erasers.map(name_of).sorted() == ["G4", "G5", "H4", "H5"]
  expect Route(open.end).then(step_named(open.end, "H6"))?.foldings() == 0
}

test "a route takes no step that a player couldn't" {
  expect route_on(10, ["A5 B5 C4 C5 C6 D5"]) is none  // There's a pin on C4.
  expect route_on(10, ["D5"]) is none
  for move in ["B5", "H6", "A5 B4 B6 C5 D5"] {
    expect route_on(10, ["A5 B4 B6 C5 D5", move]) is none
  }

  expect route_on(2, ["C3 C4 C5 D4 E4", "E4"])?.end.is_delivered() == true
  expect route_on(2, ["C3 C4 C5 D4 E4", "E4", "B4 C3 C4 C5 D4"]) is none
}
