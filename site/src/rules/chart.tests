import ./levels { levels }
import ./model { fewest_foldings, random_desk }
import ./route { foldings_from, random_route }

fn chart_of(journey: Journey) -> Chart {
  var chart = Chart(journey)
  while not chart.is_complete() { chart.advance() }
  chart
}

test "the chart gives what the plain game needs once the erasers are gone" (seed: u32) {
  set_time_limit(120s)
  desk = random_desk(seed, width: 5, height: 4, pins: 3, erasers: 2, stamps: 2)
  journey = Journey(desk)
  expect chart_of(journey).least_foldings(journey) == fewest_foldings(Desk { ..desk, erasers: [] })
}

// A chart that passes this at every place is exact, by induction on the foldings.
test "on each desk without its erasers, every place is one folding worse than its best move" {
  set_time_limit(480s)
  start = Journey(Desk { ..levels[each(0..12)].desk(), erasers: [] })
  chart = chart_of(start)
  var waiting: List<Journey> = [start], seen = Set<(Cube, Stamps)>()
  while waiting.pop() is some(journey) {
    onward = foldings_from(journey)
    best = onward.filter_map(next => chart.least_foldings(next)).min()
    expected: Int? = if journey.is_delivered() { 0 } else { best.map(foldings => foldings + 1) }
    expect chart.least_foldings(journey) == expected
    for next in onward {
      if seen.add((next.cube, those_of(next.stamps, stamp => stamp.stuck is none))) {
        waiting.push(next)
      }
    }
  }
}

test "a chart that's begun partway agrees with one from the start" (seed: u32) {
  set_time_limit(120s)
  desk = random_desk(seed, width: 5, height: 4, pins: 1, erasers: 2, stamps: 3)
  route = random_route(desk, seed, steps: Int(seed % 9))
  (whole, rest) = (chart_of(route.start), chart_of(route.end))
  for next in foldings_from(route.end) {
    expect rest.least_foldings(next) == whole.least_foldings(next)
  }
}
