// Finds a delivery with the fewest foldings, by a breadth-first search. It goes one position at a
// time, so that a page can stay responsive while it looks.
import ./grid { Cell }
import ./journey { Journey }
import ./nets { Layout }
import ./position { Position, position_of }

pub type Step = unfold(Layout) | close(Cell)
pub type Verdict = route(List<Step>) | hopeless

pub type Search {
  waiting: Deque<(Journey, List<Step>)> = Deque(),
  seen: Set<Position> = Set(),
  // Pins never move, so the layouts that miss them are worked out once for each cell.
  clear_layouts: Map<Cell, Frozen<List<Layout>>> = Map(),
  pub readonly verdict: Verdict? = none,
  // Every route with fewer foldings than this has been tried.
  pub readonly least_foldings: Int = 0,
}

pub fn Search.new(journey: Journey) -> Search {
  var search = Search {}
  search.reach(journey, [])
  search
}

// Tries every unfolding from one more position.
pub fn Search.advance(edit self) {
  if @verdict is not none { return }
  (journey, route) = @waiting.pop_front() else {
    @verdict = :hopeless
    return
  }

  @least_foldings = route.size / 2 + 1
  cell = journey.cube.cell
  if not @clear_layouts.has(cell) {
    @clear_layouts[cell] = Frozen.of(journey.desk.clear_layouts(cell))
  }

  for layout in copy @clear_layouts[cell] {
    open = journey.unfolded(layout) catch _ { continue }
    @reach(open, (copy route) + [:unfold(layout)])
  }
}

fn Search.reach(edit self, journey: Journey, route: [Step]) {
  if @verdict is not none or journey.spoiled_stamp() is not none { return }
  if journey.sheet is some(sheet) {
    for flap in sheet.flaps() {
      closed = journey.closed(flap.cell) else panic("the cube closes around any flap")
      @reach(closed, route + [:close(flap.cell)])
    }
  } else if journey.is_delivered() {
    @verdict = :route(route)
  } else if @seen.add(position_of(journey)) {
    @waiting.push_back((journey, route))
  }
}
