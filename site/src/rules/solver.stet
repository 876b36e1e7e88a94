// Finds a delivery with the fewest foldings. Once a scout has found nothing walled off, it's an A*
// search that's guided by a chart. It goes a little at a time, so that a page can stay responsive
// while it looks.
import ./chart { Chart }
import ./grid { Cell }
import ./journey { Journey }
import ./nets { Layout }
import ./position { Position, position_of }
import ./route { Route }
import ./scout { Scout }

pub type Verdict = route(Route) | hopeless

// No delivery that begins with `route` has fewer than `least` foldings in all.
data Lead { route: Route, least: Int, number: Int }

// Of two that promise as much, the one that has gone further is nearer to settling it.
fn comes_first(a: Lead, b: Lead) -> Bool {
  (a.least, b.route.foldings(), a.number) < (b.least, a.route.foldings(), b.number)
}

pub type Search {
  pub readonly start: Journey,
  scout: Scout,
  chart: Chart,
  leads: Heap<Lead> = Heap(),
  leads_made: Int = 0,
  fewest_to: Map<Position, Int> = Map(),
  // Pins never move, so the layouts that miss them are worked out once for each cell.
  clear_layouts: Map<Cell, Frozen<List<Layout>>> = Map(),
  pub readonly verdict: Verdict?,
  // Every delivery with fewer foldings than this has been ruled out.
  pub readonly least_foldings: Int = 0,
}

pub fn Search.new(journey: Journey) -> Search {
  Search {
    start: journey,
    scout: Scout(journey),
    chart: Chart(journey),
    verdict: if journey.spoiled_stamp() is none { none } else { :hopeless },
  }
}

// Does about one position's worth of work.
pub fn Search.advance(edit self) {
  if @verdict is not none { return }
  if @scout.is_walled_off() {
    @verdict = :hopeless
  } else if not @scout.has_found_all() {
    @scout.advance()
  } else if not @chart.is_complete() {
    @chart.advance()
    if @chart.is_complete() { @reach(Route(@start)) }
  } else {
    @follow_best_lead()
  }
}

fn Search.follow_best_lead(edit self) {
  lead = @leads.pop(comes_first) else {
    @verdict = :hopeless
    return
  }

  @least_foldings = lead.least
  route = lead.route
  if route.end.is_delivered() {
    @verdict = :route(route)
    return
  }

  cell = route.end.cube.cell
  if not @clear_layouts.has(cell) {
    @clear_layouts[cell] = Frozen.of(@start.desk.clear_layouts(cell))
  }

  for layout in copy @clear_layouts[cell] { @reach(route.then(:unfold(layout)) else continue) }
}

fn Search.reach(edit self, route: Route) {
  journey = route.end
  if journey.spoiled_stamp() is not none { return }
  if journey.sheet is some(sheet) {
    for flap in sheet.flaps() {
      @reach(route.then(:close(flap.cell)) else panic("the cube closes around any flap"))
    }
  } else if @chart.least_foldings(journey) is some(left) {
    position = position_of(journey)
    if @fewest_to.get(position) is some(fewest) and fewest <= route.foldings() { return }
    @fewest_to[position] = route.foldings()
    @leads.push(Lead { route, least: route.foldings() + left, number: @leads_made }, comes_first)
    @leads_made += 1
  }
}
