// The desk that's being played, and everything that the player can do to it.
import extra/undo
import ./animation
import ./picture/frame { Motion }
import ./records
import ./rules/grid { Cell }
import ./rules/journey { Journey, Refusal }
import ./rules/levels { levels }
import ./rules/nets { Layout, Net }
import ./rules/plan { Choices, Plan }

// Undo brings back the plan too, so that a near miss is easy to adjust. While the paper is open,
// the plan's aim is the square that's to stay put.
data Turn { journey: Journey, plan: Plan }

fn turn_for(start: Journey) -> Turn { Turn { journey: start, plan: Choices(start).first_plan() } }

pub type Phase = planning | open | delivered

// What Unfold would do.
pub type Forecast = opens(Journey) | refused(Refusal)

pub var level_index = records.first_undelivered() else 0
var turn = turn_for(Journey(levels[@level_index].desk()))
var history = undo.History<Turn>.new()

pub live level = levels[@level_index]
pub live journey = @turn.journey
pub live plan = @turn.plan
pub live choices = Choices(@journey)
pub live ways = @choices.ways_to(@plan.aim)
pub live can_undo = @history.can_undo()

pub live phase: Phase = if @journey.is_delivered() {
  :delivered
} else if @journey.sheet is none {
  :planning
} else {
  :open
}

pub live forecast: Forecast? = if @phase == :planning { try_plan() } else { none }

fn try_plan() -> Forecast {
  Forecast.opens(@journey.unfolded(@plan.layout)) catch refusal { :refused(refusal) }
}

pub fn start(index: Int) {
  @level_index = index
  @turn = turn_for(Journey(@level.desk()))
  @history.clear()
  animation.stop()
}

pub fn take_back() {
  @history.undo(edit @turn)
  animation.stop()
}

pub fn propose(next: Plan) {
  if @phase == :planning { @turn.plan = next }
}

pub fn pick(net: Net) { propose(@choices.picked(@plan, net)) }
pub fn lay(layout: Layout) { propose(@choices.laid(@plan, layout)) }

pub fn aim_at(cell: Cell) {
  if @journey.sheet is some(sheet) {
    if sheet.covers(cell) { @turn.plan.aim = cell }
  } else if @journey.desk.has(cell) {
    propose(@choices.aimed(@plan, cell))
  }
}

// Goes forward or back through the ways to unfold, or through the flaps once they're open.
pub fn browse(step: Int) {
  sheet = @journey.sheet else return propose(@choices.stepped(@plan, step))
  index = sheet.flaps().find_where(flap => flap.cell == @plan.aim) else 0
  aim_at(sheet.flaps()[(index + step).floor_mod(5)].cell)
}

pub fn make_move() {
  if @phase == :open { close_around(@plan.aim) } else { unfold() }
}

fn unfold() {
  if animation.is_traveling or @phase != :planning { return }
  sheet = @plan.layout.open(@journey.cube)
  some(:opens(open)) = @forecast else return animation.play([:balking(sheet)])
  kept = sheet.flaps().first_where(flap => flap.cell == @plan.aim) else sheet.flaps()[4]
  animation.play([:opening(sheet, @journey)])
  @history.record(@turn)
  @turn = Turn { journey: open, plan: Plan { ..@plan, aim: kept.cell } }
}

pub fn close_around(cell: Cell) {
  if animation.is_traveling { return }
  sheet = @journey.sheet else return
  closed = @journey.closed(cell) else return
  var motions: List<Motion> = [:closing(sheet.hung_from(closed.cube))]
  if closed.is_delivered() {
    motions.push(:posting)
    records.note_delivery(@level, closed.foldings.size)
  }

  animation.play(motions)
  @history.record(@turn)
  @turn = turn_for(closed)
}
