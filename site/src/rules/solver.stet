// Finds a delivery with the fewest foldings. Once a scout has found nothing walled off, it's an A*
// search that's guided by a chart. It goes a little at a time, so that a page can stay responsive
// while it looks.
import ./chart { Chart }
import ./journey { Journey }
import ./position { Position, position_of }
import ./route { Route, Step, played }
import ./scout { Scout }

pub type Verdict = route(Route) | hopeless

// A step that may follow a route, if no eraser forbids it. A delivery that goes that way has at
// least `least` foldings, of which `left` come after the route.
data Lead { route: Frozen<Route>, step: Step, least: Int, left: Int, number: Int }

// Of two that promise as much, the one with less left is nearer to settling it.
fn comes_first(a: Lead, b: Lead) -> Bool {
  (a.least, a.left, a.number) < (b.least, b.left, b.number)
}

const leads_per_advance = 40

pub type Search {
  pub readonly start: Journey,
  scout: Scout,
  chart: Chart,
  leads: Heap<Lead> = Heap(),
  leads_made: Int = 0,
  fewest_to: Map<Position, Int> = Map(),
  pub readonly verdict: Verdict?,
  // Every delivery with fewer foldings than this has been ruled out.
  pub readonly least_foldings: Int = 0,
}
  // Playing the route that's found delivers the cube, in the foldings that the route counts.
  claim if @verdict is some(:route(route)) {
    played(@start, route.steps) is some(end)
      and end.is_delivered()
      and end.foldings.size == @start.foldings.size + route.foldings()
  }
  claim every lead in @leads.items() { lead.route.start == Frozen.of(@start) }

pub fn Search.new(journey: Journey) -> Search {
  claim result.start == journey

  Search {
    start: journey,
    scout: Scout(journey),
    chart: Chart(journey),
    verdict: if journey.spoiled_stamp() is none { none } else { :hopeless },
  }
}

// Does a millisecond or so of work.
pub fn Search.advance(edit self) {
  claim @start == old @start

  if @verdict is not none { return }
  if @scout.is_walled_off() {
    @verdict = :hopeless
  } else if not @scout.has_found_all() {
    @scout.advance()
  } else if not @chart.is_complete() {
    @chart.advance()
    if @chart.is_complete() { @reach(Route(@start)) }
  } else {
    for _ in 0..leads_per_advance {
      if @verdict is none { @follow_best_lead() }
    }
  }
}

fn Search.follow_best_lead(edit self) {
  lead = @leads.pop(comes_first) else {
    @verdict = :hopeless
    return
  }

  @least_foldings = lead.least
  if lead.route.then(lead.step) is some(route) { @reach(route) }
}

fn Search.reach(edit self, take route: Route) {
  proved require route.start == Frozen.of(@start)

  if route.end.is_delivered() {
    @verdict = :route(route)
    return
  }

  made = route.foldings()
  var position = position_of(route.end)
  shared = Frozen.of(route)
  for (step, left) in @chart.steps_from(shared.end) {
    // Most closings lead somewhere that another has reached as soon.
    if step is :close(kept) and shared.end.sheet?.square_at(kept) is some(square) {
      position.cube = square.cube()
      if @fewest_to.get(position) is some(fewest) and fewest <= made { continue }
      @fewest_to[position] = made
    }

    lead = Lead { route: shared, step, least: made + left, left, number: @leads_made }
    @leads.push(lead, comes_first)
    @leads_made += 1
  }
}
