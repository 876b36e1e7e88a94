// Finds a delivery with the fewest foldings. Unless a scout soon finds a wall in the way, it's an
// A* search that's guided by a chart. It goes a little at a time, so that a page can stay
// responsive while it looks.
import ./chart { Chart }
import ./journey { Journey }
import ./position { Position, position_of }
import ./route { Route, Step, played }
import ./scout { Scout }

pub type Verdict = route(Route) | hopeless

// A step that may follow a route, if no eraser forbids it. A delivery that goes that way has at
// least `least` foldings, of which `left` come after the route.
data Lead { route: Frozen<Route>, step: Step, least: Int, left: Int, number: Int }

// Of two that promise as much, the one with less left is nearer to settling it.
fn comes_first(a: Lead, b: Lead) -> Bool {
  (a.least, a.left, a.number) < (b.least, b.left, b.number)
}

// A search is limited by its work and not by the clock, so it ends the same way on every device.
// Work is counted in moves that are tried or listed. The chart's isn't counted, as it always ends.
// Lowering either limit would break the links to desks that need more.
pub const most_work = 3_000_000
const most_leads = 600_000  // These take about 200 MB.
const work_per_advance = 200
const work_to_find_layouts = 30

pub type Search {
  pub readonly start: Journey,
  scout: Scout,
  chart: Chart,
  leads: Heap<Lead> = Heap(),
  leads_made: Int = 0,
  work: Int = 0,
  work_limit: Int,
  fewest_to: Map<Position, Int> = Map(),
  pub readonly verdict: Verdict?,
  // Every delivery with fewer foldings than this has been ruled out.
  pub readonly least_foldings: Int = 0,
}
  // Playing the route that's found delivers the cube, in the foldings that the route counts.
  claim if @verdict is some(:route(route)) {
    played(@start, route.steps) is some(end)
      and end.is_delivered()
      and end.foldings.size == @start.foldings.size + route.foldings()
  }
  claim every lead in @leads.items() { lead.route.start == Frozen.of(@start) }

pub fn Search.new(journey: Journey, work_limit: Int = most_work) -> Search {
  claim result.start == journey

  Search {
    start: journey,
    scout: Scout(journey),
    chart: Chart(journey),
    work_limit,
    verdict: if journey.spoiled_stamp() is none { none } else { :hopeless },
  }
}

// Without erasers the chart is exact, so there's never far to go.
pub fn Search.has_given_up(self) -> Bool {
  is_spent = @work >= @work_limit or @leads.size >= most_leads
  is_spent and @verdict is none and not @start.erasers.is_empty()
}

pub fn Search.is_over(self) -> Bool { @verdict is not none or @has_given_up() }

// Does a millisecond or so of work.
pub fn Search.advance(edit self) {
  claim @start == old @start

  if @is_over() { return }
  if @scout.is_walled_off() {
    @verdict = :hopeless
  } else if not @scout.has_found_all() and @work < @work_limit / 10 {
    // On an open desk there's no end of places for the erasers, so the scout has only a share.
    @work += work_to_find_layouts + @scout.advance()
  } else if not @chart.is_complete() {
    @chart.advance()
    if @chart.is_complete() { @reach(Route(@start)) }
  } else {
    pause = @work + work_per_advance
    while @verdict is none and @work < pause { @follow_best_lead() }
  }
}

fn Search.follow_best_lead(edit self) {
  lead = @leads.pop(comes_first) else {
    @verdict = :hopeless
    return
  }

  @least_foldings = lead.least
  @work += 1
  if lead.route.then(lead.step) is some(route) { @reach(route) }
}

fn Search.reach(edit self, take route: Route) {
  proved require route.start == Frozen.of(@start)

  if route.end.is_delivered() {
    @verdict = :route(route)
    return
  }

  made = route.foldings()
  var position = position_of(route.end)
  shared = Frozen.of(route)
  for (step, left) in @chart.steps_from(shared.end) {
    @work += 1

    // Most closings lead somewhere that another has reached as soon.
    if step is :close(kept) and shared.end.sheet?.square_at(kept) is some(square) {
      position.cube = square.cube()
      if @fewest_to.get(position) is some(fewest) and fewest <= made { continue }
      @fewest_to[position] = made
    }

    lead = Lead { route: shared, step, least: made + left, left, number: @leads_made }
    @leads.push(lead, comes_first)
    @leads_made += 1
  }
}
