// A journey as it's saved. Only its steps are written, and they're read back by playing them.
import json { Json }
import ./journey { Journey }
import ./route { Route, Step, played }

data Diary { steps: List<Step> }
Diary is Json { is_saved = true }

pub fn written(route: Route) -> Text { json.encode(Diary { steps: route.steps }) }

// The journey starts afresh if the text is damaged, has a step that's refused, or ends in a
// delivery.
pub fn resumed(start: Journey, text: Str) -> Route {
  // Whatever the text is, the rules lead to the result.
  claim result.start == Frozen.of(start) and played(start, result.steps) == result.end
  claim result.steps.is_empty() or not result.end.is_delivered()

  // It's all that was saved, or none of it.
  claim result.steps.is_empty() or json.try_decode<Diary>(text)?.steps == result.steps

  diary = json.try_decode<Diary>(text) else return Route(start)
  route = Route.along(start, diary.steps) else return Route(start)
  if route.end.is_delivered() { Route(start) } else { route }
}

pub proof fn a_journey_comes_back_as_it_was_left(route: Route) {
  require not route.end.is_delivered()
  claim resumed(route.start, written(route)) == route
}
