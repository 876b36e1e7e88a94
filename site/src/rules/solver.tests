import ./desk { Desk }
import ./levels { levels }

pub fn solve(journey: Journey) -> Verdict {
  var search = Search(journey)
  loop {
    if search.verdict is some(verdict) { return verdict }
    search.advance()
  }
}

test "each desk can be delivered in its par, and in no fewer foldings" {
  set_time_limit(120s)
  level = levels[each(0..12)]
  var journey = Journey(level.desk())
  :route(steps) = solve(journey) else panic("there's no route")
  for step in steps {
    journey = match step {
      :unfold(layout) => journey.unfolded(layout)
      :close(cell) => journey.closed(cell) else panic("there's no flap there")
    }
  }

  expect journey.is_delivered() and journey.foldings.size == level.par
}

expect levels.size == 12

test "a wall of pins is hopeless" {
  expect solve(Journey(Desk.read(". . . . * .\nC . . . * E\n. . . . * ."))) == :hopeless
}
