// The desk that's being played, and everything that the player can do to it.
import ./animation
import ./journeys
import ./maker/tab_draft
import ./picture/frame { Motion }
import ./records
import ./rules/grid { Cell }
import ./rules/journey { Journey, Refusal }
import ./rules/levels { Level, levels }
import ./rules/nets { Layout, Net }
import ./rules/plan { Choices, Plan }
import ./rules/route { Route }
import ./rules/sitting { Sitting, Turn, turn_for }

pub type Phase = planning | open | delivered

// What Unfold would do.
pub type Forecast = opens(Journey) | refused(Refusal)

var sitting = resumed(journeys.desk_being_played() else default_desk())

// The chosen desk waits here for as long as a trial is on.
var waiting: Sitting? = none

pub live is_on_trial = @waiting is not none
pub live level = @sitting.level
pub live chosen = @waiting?.level else @level
pub live journey = @sitting.turn.route.end
pub live plan = @sitting.turn.plan
pub live choices = Choices(@journey)
pub live ways = @choices.ways_to(@plan.aim)
pub live can_undo = @sitting.can_undo()

pub live phase: Phase = if @journey.is_delivered() {
  :delivered
} else if @journey.sheet is none {
  :planning
} else {
  :open
}

pub live forecast: Forecast? = if @phase == :planning { try_plan() } else { none }

fn try_plan() -> Forecast {
  Forecast.opens(@journey.unfolded(@plan.layout)) catch refusal { :refused(refusal) }
}

// # Choosing a desk

fn default_desk() -> Level { records.first_undelivered() else levels[0] }

fn resumed(desk: Level) -> Sitting { Sitting(desk, journeys.left_on(desk)) }

fn take_up(next: Sitting) {
  @sitting = next
  animation.stop()
}

// The desk opens where it was left. Any trial ends.
pub fn start(next: Level) {
  @waiting = none
  switch_chosen(next)
}

// Choosing the desk that's being played goes back to it just as it is, whatever another tab saved.
pub fn choose(next: Level) {
  end_trial()
  if next != @level or @phase == :delivered { start(next) }
}

// This is for when the chosen desk has been deleted.
pub fn leave_chosen() { switch_chosen(default_desk()) }

// A trial goes on undisturbed.
fn switch_chosen(next: Level) {
  journeys.note_desk(next)
  if @is_on_trial { @waiting = resumed(next) } else { take_up(resumed(next)) }
}

// A trial always starts afresh.
pub fn start_trial(trial: Level) {
  if not @is_on_trial { @waiting = @sitting }
  take_up(Sitting(trial, Route(Journey(trial.desk()))))
}

pub fn end_trial() {
  if @waiting.take() is some(chosen) { take_up(chosen) }
}

pub fn play_again() {
  if @is_on_trial { start_trial(@level) } else { start(@level) }
}

// # Playing it

pub fn restart() {
  route = @sitting.turn.route
  if route.steps.is_empty() { return }
  move_on(turn_for(Route(route.start)))
  animation.stop()
}

pub fn take_back() {
  if not @can_undo { return }
  @sitting.take_back()
  keep_progress()
  animation.stop()
}

fn move_on(next: Turn) {
  @sitting.move_on(next)
  keep_progress()
}

// All that play leaves behind. A trial has no kept journey, and its result is the draft's.
fn keep_progress() {
  played = @sitting.level
  foldings = @journey.foldings.size
  if played.source is :trial(design) {
    if @phase == :delivered { tab_draft.note_delivery(design, foldings, played.par) }
  } else {
    if @phase == :delivered { records.note_delivery(played, foldings) }
    journeys.keep(played, @sitting.turn.route)
  }
}

pub fn propose(next: Plan) {
  if @phase == :planning { @sitting.set_plan(next) }
}

pub fn pick(net: Net) { propose(@choices.picked(@plan, net)) }
pub fn lay(layout: Layout) { propose(@choices.laid(@plan, layout)) }

pub fn aim_at(cell: Cell) {
  if @journey.sheet is some(sheet) {
    if sheet.covers(cell) { @sitting.set_plan(Plan { ..@plan, aim: cell }) }
  } else if @journey.desk.has(cell) {
    propose(@choices.aimed(@plan, cell))
  }
}

// Goes forward or back through the ways to unfold, or through the flaps once they're open.
pub fn browse(step: Int) {
  sheet = @journey.sheet else return propose(@choices.stepped(@plan, step))
  index = sheet.flaps().find_where(flap => flap.cell == @plan.aim) else 0
  aim_at(sheet.flaps()[(index + step).floor_mod(5)].cell)
}

pub fn make_move() {
  if @phase == :open { close_around(@plan.aim) } else { unfold() }
}

fn unfold() {
  if animation.is_traveling or @phase != :planning { return }
  sheet = @plan.layout.open(@journey.cube)
  open =
    @sitting.turn.route.then(:unfold(@plan.layout)) else return animation.play([:balking(sheet)])
  kept = sheet.flaps().first_where(flap => flap.cell == @plan.aim) else sheet.flaps()[4]
  animation.play([:opening(sheet, @journey)])
  move_on(Turn { route: open, plan: Plan { ..@plan, aim: kept.cell } })
}

pub fn close_around(cell: Cell) {
  if animation.is_traveling { return }
  sheet = @journey.sheet else return
  closed = @sitting.turn.route.then(:close(cell)) else return
  var motions: List<Motion> = [:closing(sheet.hung_from(closed.end.cube))]
  if closed.end.is_delivered() { motions.push(:posting) }
  animation.play(motions)
  move_on(turn_for(closed))
}
