// A run of moves that the rules allow, and the journey that it leads to.
import ./grid { Cell }
import ./journey { Journey }
import ./nets { Layout }

pub type Step = unfold(Layout) | close(Cell)

// This is none if the rules refuse the step. Nothing follows a delivery.
fn after(journey: Journey, step: Step) -> Journey? {
  match step {
    :close(cell) => journey.closed(cell)
    :unfold(_) if journey.sheet is not none or journey.is_delivered() => none
    :unfold(layout) => journey.unfolded(layout) catch _ { return none }
  }
}

pub spec fn played(start: Journey, steps: [Step]) -> Journey? {
  last = steps.last() else return start
  after(try played(start, steps[..steps.size - 1]), last)
}

pub type Route {
  pub readonly start: Frozen<Journey>,
  pub readonly steps: List<Step>,
  pub readonly end: Journey,
}
  claim played(@start, @steps) == @end

pub fn Route.new(start: Journey) -> Route {
  Route { start: Frozen.of(start), steps: [], end: start }
}

pub fn Route.then(self, step: Step) -> Route? {
  end = try after(@end, step)
  Route { start: @start, steps: @steps + [step], end }
}

pub fn Route.along(start: Journey, steps: [Step]) -> Route? {
  claim result?.end == played(start, steps)
  claim if result is some(route) { route.start == Frozen.of(start) and route.steps == steps }

  var route = Route(start)
  for step in steps {
    next = try after(route.end, step)
    route.steps.push(step)
    route.end = next
  }

  route
}

// Paper that's open at the start has had its folding counted already.
pub fn Route.foldings(self) -> Int { @end.foldings.size - @start.foldings.size }
