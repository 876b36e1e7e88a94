// The desk that's being played, and everything that the player can do to it.
import extra/undo
import ./animation
import ./journeys
import ./maker/draft
import ./picture/frame { Motion }
import ./records
import ./rules/grid { Cell }
import ./rules/journey { Journey, Refusal }
import ./rules/levels { Level, levels }
import ./rules/nets { Layout, Net }
import ./rules/plan { Choices, Plan }
import ./rules/route { Route }

// Undo brings back the plan too, so that a near miss is easy to adjust. While the paper is open,
// the plan's aim is the square that's to stay put.
data Turn { route: Route, plan: Plan }

fn turn_for(route: Route) -> Turn {
  if route.end.sheet is some(sheet) and route.steps.last() is some(:unfold(layout)) {
    return Turn { route, plan: Plan { layout, aim: sheet.flaps()[4].cell } }
  }

  Turn { route, plan: Choices(route.end).first_plan() }
}

// The turn on which a route's last step was about to be made.
fn turn_before(route: Route) -> Turn {
  last = route.steps.size - 1
  var before = turn_for(
    Route.along(route.start, route.steps[..last]) else panic("each step of a route is allowed")
  )
  match route.steps[last] {
    :unfold(layout) => before.plan.layout = layout
    :close(kept) => before.plan.aim = kept
  }

  before
}

// A desk, and all that has been done on it since it was chosen.
data Sitting { level: Level, turn: Turn, history: undo.History<Turn> }

// A trial starts afresh. Any other desk opens where it was left.
fn sitting_at(next: Level) -> Sitting {
  route = if next.is_trial() { Route(Journey(next.desk())) } else { journeys.left_on(next) }
  Sitting { level: next, turn: turn_for(route), history: undo.History<Turn>.new() }
}

pub type Phase = planning | open | delivered

// What Unfold would do.
pub type Forecast = opens(Journey) | refused(Refusal)

pub var level = journeys.desk_being_played() else default_desk()
var turn = turn_for(journeys.left_on(@level))
var history = undo.History<Turn>.new()

// The desk that was being played waits here during a trial.
var set_aside: Sitting? = none

pub live chosen = @set_aside?.level else @level
pub live journey = @turn.route.end
pub live plan = @turn.plan
pub live choices = Choices(@journey)
pub live ways = @choices.ways_to(@plan.aim)
pub live can_undo = @history.can_undo() or not @turn.route.steps.is_empty()

pub live phase: Phase = if @journey.is_delivered() {
  :delivered
} else if @journey.sheet is none {
  :planning
} else {
  :open
}

pub live forecast: Forecast? = if @phase == :planning { try_plan() } else { none }

fn try_plan() -> Forecast {
  Forecast.opens(@journey.unfolded(@plan.layout)) catch refusal { :refused(refusal) }
}

fn default_desk() -> Level { records.first_undelivered() else levels[0] }

pub fn start(next: Level) {
  if not next.is_trial() {
    @set_aside = none
    journeys.note_desk(journeys.name_of(next))
  } else if @set_aside is none {
    @set_aside = Sitting { level: @level, turn: @turn, history: @history }
  }

  take_up(sitting_at(next))
}

pub fn end_trial() {
  if @set_aside.take() is some(sitting) { take_up(sitting) }
}

fn take_up(sitting: Sitting) {
  @level = sitting.level
  @turn = sitting.turn
  @history = sitting.history
  animation.stop()
}

// Choosing the desk that's being played goes back to it just as it is, whatever another tab saved.
pub fn choose(next: Level) {
  end_trial()
  if next != @level or @phase == :delivered { start(next) }
}

// The chosen desk has been deleted, so another takes its place. A trial goes on undisturbed.
pub fn replace_chosen() {
  next = default_desk()
  if not @level.is_trial() { return start(next) }
  @set_aside = sitting_at(next)
  journeys.note_desk(journeys.name_of(next))
}

pub fn restart() {
  if @turn.route.steps.is_empty() { return }
  move_on(turn_for(Route(@turn.route.start)))
  animation.stop()
}

// A journey that has come back has no history, but it has its steps.
pub fn take_back() {
  if not @can_undo { return }
  if not @history.undo(edit @turn) { @turn = turn_before(@turn.route) }
  keep_journey()
  animation.stop()
}

fn move_on(next: Turn) {
  @history.record(@turn)
  @turn = next
  keep_journey()
}

fn keep_journey() {
  if not @level.is_trial() { journeys.keep(@level, @turn.route) }
}

pub fn propose(next: Plan) {
  if @phase == :planning { @turn.plan = next }
}

pub fn pick(net: Net) { propose(@choices.picked(@plan, net)) }
pub fn lay(layout: Layout) { propose(@choices.laid(@plan, layout)) }

pub fn aim_at(cell: Cell) {
  if @journey.sheet is some(sheet) {
    if sheet.covers(cell) { @turn.plan.aim = cell }
  } else if @journey.desk.has(cell) {
    propose(@choices.aimed(@plan, cell))
  }
}

// Goes forward or back through the ways to unfold, or through the flaps once they're open.
pub fn browse(step: Int) {
  sheet = @journey.sheet else return propose(@choices.stepped(@plan, step))
  index = sheet.flaps().find_where(flap => flap.cell == @plan.aim) else 0
  aim_at(sheet.flaps()[(index + step).floor_mod(5)].cell)
}

pub fn make_move() {
  if @phase == :open { close_around(@plan.aim) } else { unfold() }
}

fn unfold() {
  if animation.is_traveling or @phase != :planning { return }
  sheet = @plan.layout.open(@journey.cube)
  open = @turn.route.then(:unfold(@plan.layout)) else return animation.play([:balking(sheet)])
  kept = sheet.flaps().first_where(flap => flap.cell == @plan.aim) else sheet.flaps()[4]
  animation.play([:opening(sheet, @journey)])
  move_on(Turn { route: open, plan: Plan { ..@plan, aim: kept.cell } })
}

pub fn close_around(cell: Cell) {
  if animation.is_traveling { return }
  sheet = @journey.sheet else return
  closed = @turn.route.then(:close(cell)) else return
  var motions: List<Motion> = [:closing(sheet.hung_from(closed.end.cube))]
  if closed.end.is_delivered() {
    motions.push(:posting)
    note_delivery(closed.end.foldings.size)
  }

  animation.play(motions)
  move_on(turn_for(closed))
}

fn note_delivery(foldings: Int) {
  if @level.source is :trial(design) { return draft.note_delivery(design, foldings, @level.par) }
  records.note_delivery(@level, foldings)
}
