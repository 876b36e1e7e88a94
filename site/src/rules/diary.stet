// A journey as it's saved. Only its steps are written, and they're read back by playing them.
import json { Json }
import ./grid { Cell }
import ./journey { Journey }
import ./nets { Net, find_layout }
import ./route { Route, Step, played }

// A step as it's written. Its shape may be no layout at all.
type Entry = unfold(Unfolding) | close(Cell)
data Unfolding { net: Net, offsets: List<Cell> }

data Diary { steps: List<Entry> }
Diary is Json { is_saved = true }

fn entry_of(step: Step) -> Entry {
  match step {
    :unfold(layout) => :unfold(Unfolding { net: layout.net, offsets: layout.offsets })
    :close(cell) => :close(cell)
  }
}

fn step_of(entry: Entry) -> Step? {
  claim every step: Step { (result == step) == (entry == entry_of(step)) }

  match entry {
    :unfold(shape) => Step.unfold(try find_layout(shape.net, shape.offsets))
    :close(cell) => Step.close(cell)
  }
}

fn steps_of(entries: [Entry]) -> List<Step>? {
  claim (result is none) == any entry in entries { step_of(entry) is none }
  claim if result is some(steps) { steps.map(entry_of) == entries }

  var steps = List<Step>()
  for entry in entries { steps.push(try step_of(entry)) }
  steps
}

pub fn written(route: Route) -> Text { json.encode(Diary { steps: route.steps.map(entry_of) }) }

// The journey starts afresh if the text is damaged, has a step that's refused, or ends in a
// delivery.
pub fn resumed(start: Journey, text: Str) -> Route {
  // Whatever the text is, the rules lead to the result.
  claim result.start == Frozen.of(start) and played(start, result.steps) == result.end
  claim result.steps.is_empty() or not result.end.is_delivered()

  // It's all that was saved, or none of it.
  claim result.steps.is_empty() or json.try_decode<Diary>(text)?.steps == result.steps.map(entry_of)

  diary = json.try_decode<Diary>(text) else return Route(start)
  steps = steps_of(diary.steps) else return Route(start)
  route = Route.along(start, steps) else return Route(start)
  if route.end.is_delivered() { Route(start) } else { route }
}

pub proof fn a_journey_comes_back_as_it_was_left(route: Route) {
  require not route.end.is_delivered()
  claim resumed(route.start, written(route)) == route

  prove steps_of(route.steps.map(entry_of)) == route.steps
}
