import ./desk { Desk }
import ./levels { levels }
import ./model { fewest_foldings, fewest_foldings_left, random_desk }
import ./route { random_route }

fn finished(take search: Search) -> Search {
  while not search.is_over() { search.advance() }
  search
}

pub fn solve(journey: Journey) -> Verdict {
  finished(Search(journey)).verdict else panic("the search gave up")
}

// Plays the route that the search finds, and counts its foldings. It's none if the journey is
// hopeless.
fn foldings_found(start: Journey) -> Int? {
  var journey = start
  :route(route) = solve(journey) else return none
  for step in route.steps {
    journey = match step {
      :unfold(layout) => journey.unfolded(layout)
      :close(cell) => journey.closed(cell) else panic("there's no flap there")
    }
  }

  expect journey.is_delivered()
  expect journey.foldings.size == start.foldings.size + route.foldings()
  route.foldings()
}

test "each desk can be delivered in its par, and in no fewer foldings" {
  set_time_limit(120s)
  level = levels[each(0..12)]
  expect foldings_found(Journey(level.desk())) == level.par
}

test "the plain game, with a search of its own, finds the same pars" {
  set_time_limit(120s)
  level = levels[each(0..12)]
  expect fewest_foldings(level.desk()) == level.par
}

test "on a random desk, both searches need as many foldings, or both find it hopeless" (seed: u32) {
  set_time_limit(120s)

  // These are small, since a hopeless desk is searched to the end.
  desk = if seed % 2 == 0 {
    random_desk(seed, width: 5, height: 4, pins: 3, erasers: 2, stamps: 1)
  } else {
    random_desk(seed, width: 6, height: 3, pins: 1, erasers: 1, stamps: 2)
  }

  expect foldings_found(Journey(desk)) == fewest_foldings(desk)
}

test "they agree partway across a desk that's crowded with erasers, open or closed" (seed: u32) {
  set_time_limit(480s)
  desk = random_desk(seed, width: 5, height: 4, pins: 2, erasers: 4, stamps: 1)
  journey = random_route(desk, seed, steps: Int(seed % 6)).end
  expect foldings_found(journey) == fewest_foldings_left(journey)
}

test "they agree partway across the real desks" {
  set_time_limit(240s)
  (index, steps) = (each(0..11), each(3, 6))  // The plain search is too slow for the last.
  journey = random_route(levels[index].desk(), u32(index + steps), steps).end
  expect foldings_found(journey) == fewest_foldings_left(journey)
}

expect levels.size == 12

test "a wall of pins is hopeless" {
  expect solve(Journey(Desk.read(". . . . * .\nC . . . * E\n. . . . * ."))) == :hopeless
}

// The eraser jams the only gap in the wall, and the others can be pushed almost anywhere.
pub const jammed_gap = """
  C . . . . . . . = *
  . = . . . = . * . .
  . . . = . . . * . .
  = . . . . . . * . E
  . . = = . . . * . .
  . . . . = . . * . .
  . . . . . . . * . .
  """

test "a search that runs out of work gives up, and has at least the chart's bound" {
  set_time_limit(120s)
  desk = Desk.read(jammed_gap)
  search = finished(Search(Journey(desk), work_limit: 20_000))
  expect search.has_given_up() and search.work < 21_000
  expect foldings_found(Journey(Desk { ..desk, erasers: [] })) == 3 and search.least_foldings >= 3
}

test "a wall of pins is hopeless, though the erasers could keep a scout busy for ever" {
  set_time_limit(120s)
  desk = Desk.read(jammed_gap.replace(". = *", "* = *"))
  expect finished(Search(Journey(desk), work_limit: 20_000)).verdict == :hopeless
}

test "however little work is allowed, a search without erasers doesn't give up" {
  level = levels[3]
  search = finished(Search(Journey(Desk { ..level.desk(), erasers: [] }), work_limit: 0))
  expect search.verdict is some(:route(route)) and route.foldings() == 2
}
