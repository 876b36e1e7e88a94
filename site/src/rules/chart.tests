import ./levels { levels }
import ./model { fewest_foldings, random_desk }
import ./route { harmless_moves, random_route }

fn chart_of(journey: Journey) -> Chart {
  var chart = Chart(journey)
  while not chart.is_complete() { chart.advance() }
  chart
}

fn least_foldings(chart: Chart, journey: Journey) -> Int? {
  if journey.is_delivered() {
    0
  } else {
    chart.steps_from(journey).map(((_, least)) => least).min()
  }
}

test "the chart gives what the plain game needs once the erasers are gone" (seed: u32) {
  set_time_limit(120s)
  desk = random_desk(seed, width: 5, height: 4, pins: 3, erasers: 2, stamps: 2)
  journey = Journey(desk)
  expect least_foldings(chart_of(journey), journey) == fewest_foldings(Desk { ..desk, erasers: [] })
}

// A chart that passes this at every place is exact, by induction on the foldings.
test "on each desk without erasers, each step that the rules allow is rated by where it leads" {
  set_time_limit(480s)
  start = Journey(Desk { ..levels[each(0..12)].desk(), erasers: [] })
  chart = chart_of(start)
  var waiting: List<Journey> = [start], least_by_place = Map<(Cube, Stamps), Int?>()
  while waiting.pop() is some(journey) {
    var unfoldings = List<(Step, Int)>()
    for (unfolding, open) in harmless_moves(journey) {
      var closings = List<(Step, Int)>()
      for (closing, closed) in harmless_moves(open) {
        place = (closed.cube, those_of(closed.stamps, stamp => stamp.stuck is none))
        if not least_by_place.has(place) {
          least_by_place[place] = least_foldings(chart, closed)
          if not closed.is_delivered() { waiting.push(closed) }
        }

        if least_by_place[place] is some(least) { closings.push((closing, least)) }
      }

      expect chart.steps_from(open) == closings
      if closings.map(((_, least)) => least).min() is some(least) {
        unfoldings.push((unfolding, least + 1))
      }
    }

    expect Set.of(chart.steps_from(journey)) == Set.of(unfoldings)
  }
}

test "a chart that's begun partway agrees with one from the start" (seed: u32) {
  set_time_limit(120s)
  desk = random_desk(seed, width: 5, height: 4, pins: 1, erasers: 2, stamps: 3)
  route = random_route(desk, seed, steps: Int(seed % 9))
  expect chart_of(route.end).steps_from(route.end) == chart_of(route.start).steps_from(route.end)
}
