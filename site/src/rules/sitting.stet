// A desk, and all that has been done on it since it was chosen.
import extra/undo
import ./levels { Level }
import ./plan { Choices, Plan }
import ./route { Route }

// Undo brings back the plan too, so that a near miss is easy to adjust. While the paper is open,
// the plan's aim is the square that's to stay put.
pub data Turn { route: Route, plan: Plan }

pub fn turn_for(route: Route) -> Turn {
  if route.end.sheet is some(sheet) and route.steps.last() is some(:unfold(layout)) {
    return Turn { route, plan: Plan { layout, aim: sheet.flaps()[4].cell } }
  }

  Turn { route, plan: Choices(route.end).first_plan() }
}

// The turn on which a route's last step was about to be made.
fn turn_before(route: Route) -> Turn {
  last = route.steps.size - 1
  var before = turn_for(
    Route.along(route.start, route.steps[..last]) else panic("each step of a route is allowed")
  )
  match route.steps[last] {
    :unfold(layout) => before.plan.layout = layout
    :close(kept) => before.plan.aim = kept
  }

  before
}

pub type Sitting { pub readonly level: Level, pub readonly turn: Turn, history: undo.History<Turn> }

pub fn Sitting.new(level: Level, route: Route) -> Sitting {
  Sitting { level, turn: turn_for(route), history: undo.History<Turn>.new() }
}

pub fn Sitting.set_plan(edit self, plan: Plan) { @turn.plan = plan }

pub fn Sitting.move_on(edit self, next: Turn) {
  @history.record(@turn)
  @turn = next
}

// A journey that has come back has no history, but it has its steps.
pub fn Sitting.can_undo(self) -> Bool { @history.can_undo() or not @turn.route.steps.is_empty() }

pub fn Sitting.take_back(edit self) {
  require @can_undo()

  if not @history.undo(edit @turn) { @turn = turn_before(copy @turn.route) }
}
