// Finds a delivery with the fewest foldings, by a breadth-first search. It goes one position at a
// time, so that a page can stay responsive while it looks.
import ./grid { Cell }
import ./journey { Journey }
import ./nets { Layout }
import ./position { Position, position_of }
import ./route { Route }
import ./scout { Scout }

pub type Verdict = route(Route) | hopeless

pub type Search {
  scout: Scout,
  waiting: Deque<Route> = Deque(),
  seen: Set<Position> = Set(),
  // Pins never move, so the layouts that miss them are worked out once for each cell.
  clear_layouts: Map<Cell, Frozen<List<Layout>>> = Map(),
  pub readonly verdict: Verdict? = none,
  // Every route with fewer foldings than this has been tried.
  pub readonly least_foldings: Int = 0,
}

pub fn Search.new(journey: Journey) -> Search {
  var search = Search { scout: Scout(journey) }
  search.reach(Route(journey))
  search
}

// Does about one position's worth of work.
pub fn Search.advance(edit self) {
  if @verdict is not none { return }
  if @waiting.is_empty() or @scout.is_walled_off() {
    @verdict = :hopeless
  } else if not @scout.has_found_all() {
    @scout.advance()
  } else {
    @extend()
  }
}

// Tries every unfolding from one more position.
fn Search.extend(edit self) {
  route = @waiting.pop_front() else panic("a route is waiting")
  @least_foldings = route.foldings() + 1
  journey = route.end
  cell = journey.cube.cell
  if not @clear_layouts.has(cell) {
    @clear_layouts[cell] = Frozen.of(journey.desk.clear_layouts(cell))
  }

  for layout in copy @clear_layouts[cell] { @reach(route.then(:unfold(layout)) else continue) }
}

fn Search.reach(edit self, route: Route) {
  journey = route.end
  if @verdict is not none or journey.spoiled_stamp() is not none { return }
  if journey.sheet is some(sheet) {
    for flap in sheet.flaps() {
      @reach(route.then(:close(flap.cell)) else panic("the cube closes around any flap"))
    }
  } else if journey.is_delivered() {
    @verdict = :route(route)
  } else if @seen.add(position_of(journey)) {
    @waiting.push_back(route)
  }
}
