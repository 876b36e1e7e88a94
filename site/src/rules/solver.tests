import ./desk { Desk }
import ./levels { levels }
import ./model { fewest_foldings, fewest_foldings_left, random_desk }
import ./route { random_route }

pub fn solve(journey: Journey) -> Verdict {
  var search = Search(journey)
  loop {
    if search.verdict is some(verdict) { return verdict }
    search.advance()
  }
}

// Plays the route that the search finds, and counts its foldings. It's none if the journey is
// hopeless.
fn foldings_found(start: Journey) -> Int? {
  var journey = start
  :route(route) = solve(journey) else return none
  for step in route.steps {
    journey = match step {
      :unfold(layout) => journey.unfolded(layout)
      :close(cell) => journey.closed(cell) else panic("there's no flap there")
    }
  }

  expect journey.is_delivered()
  expect journey.foldings.size == start.foldings.size + route.foldings()
  route.foldings()
}

test "each desk can be delivered in its par, and in no fewer foldings" {
  set_time_limit(120s)
  level = levels[each(0..12)]
  expect foldings_found(Journey(level.desk())) == level.par
}

test "the plain game, with a search of its own, finds the same pars" {
  set_time_limit(120s)
  level = levels[each(0..12)]
  expect fewest_foldings(level.desk()) == level.par
}

test "on a random desk, both searches need as many foldings, or both find it hopeless" (seed: u32) {
  set_time_limit(120s)

  // These are small, since a hopeless desk is searched to the end.
  desk = if seed % 2 == 0 {
    random_desk(seed, width: 5, height: 4, pins: 3, erasers: 2, stamps: 1)
  } else {
    random_desk(seed, width: 6, height: 3, pins: 1, erasers: 1, stamps: 2)
  }

  expect foldings_found(Journey(desk)) == fewest_foldings(desk)
}

test "they agree partway across a desk that's crowded with erasers, open or closed" (seed: u32) {
  set_time_limit(120s)
  desk = random_desk(seed, width: 5, height: 4, pins: 2, erasers: 4, stamps: 1)
  journey = random_route(desk, seed, steps: Int(seed % 6)).end
  expect foldings_found(journey) == fewest_foldings_left(journey)
}

test "they agree partway across the real desks" {
  set_time_limit(240s)
  (index, steps) = (each(0..11), each(3, 6))  // The plain search is too slow for the last.
  journey = random_route(levels[index].desk(), u32(index + steps), steps).end
  expect foldings_found(journey) == fewest_foldings_left(journey)
}

expect levels.size == 12

test "a wall of pins is hopeless" {
  expect solve(Journey(Desk.read(". . . . * .\nC . . . * E\n. . . . * ."))) == :hopeless
}
