// The desk that's being played, and everything that the player can do to it.
import extra/undo
import ./animation
import ./journeys
import ./maker/draft
import ./picture/frame { Motion }
import ./records
import ./rules/grid { Cell }
import ./rules/journey { Journey, Refusal }
import ./rules/levels { Level, levels }
import ./rules/link { Parcel }
import ./rules/nets { Layout, Net }
import ./rules/plan { Choices, Plan }
import ./rules/route { Route }
import ./shelf

// Undo brings back the plan too, so that a near miss is easy to adjust. While the paper is open,
// the plan's aim is the square that's to stay put.
data Turn { route: Route, plan: Plan }

fn turn_for(route: Route) -> Turn {
  if route.end.sheet is some(sheet) and route.steps.last() is some(:unfold(layout)) {
    return Turn { route, plan: Plan { layout, aim: sheet.flaps()[4].cell } }
  }

  Turn { route, plan: Choices(route.end).first_plan() }
}

// The turn on which a route's last step was about to be made.
fn turn_before(route: Route) -> Turn {
  last = route.steps.size - 1
  var before = turn_for(
    Route.along(route.start, route.steps[..last]) else panic("each step of a route is allowed")
  )
  match route.steps[last] {
    :unfold(layout) => before.plan.layout = layout
    :close(kept) => before.plan.aim = kept
  }

  before
}

// A desk, and all that has been done on it since it was chosen.
data Sitting { level: Level, turn: Turn, history: undo.History<Turn> }

// A trial starts afresh. Any other desk opens where it was left.
fn sitting_at(next: Level) -> Sitting {
  route = if next.is_trial() { Route(Journey(next.desk())) } else { journeys.left_on(next) }
  Sitting { level: next, turn: turn_for(route), history: undo.History<Turn>.new() }
}

pub type Phase = planning | open | delivered

// What Unfold would do.
pub type Forecast = opens(Journey) | refused(Refusal)

pub var level = journeys.desk_being_played() else records.first_undelivered() else levels[0]
var turn = turn_for(journeys.left_on(@level))
var history = undo.History<Turn>.new()

// The desk that was being played waits here during a trial.
var set_aside: Sitting? = none

pub live chosen = @set_aside?.level else @level
pub live journey = @turn.route.end
pub live plan = @turn.plan
pub live choices = Choices(@journey)
pub live ways = @choices.ways_to(@plan.aim)
pub live can_undo = @history.can_undo() or not @turn.route.steps.is_empty()

pub live phase: Phase = if @journey.is_delivered() {
  :delivered
} else if @journey.sheet is none {
  :planning
} else {
  :open
}

pub live forecast: Forecast? = if @phase == :planning { try_plan() } else { none }

fn try_plan() -> Forecast {
  Forecast.opens(@journey.unfolded(@plan.layout)) catch refusal { :refused(refusal) }
}

pub fn start(next: Level) {
  if not next.is_trial() {
    @set_aside = none
    journeys.note_desk(journeys.name_of(next))
  } else if @set_aside is none {
    @set_aside = Sitting { level: @level, turn: @turn, history: @history }
  }

  take_up(sitting_at(next))
}

pub fn end_trial() {
  if @set_aside.take() is some(sitting) { take_up(sitting) }
}

fn take_up(sitting: Sitting) {
  @level = sitting.level
  @turn = sitting.turn
  @history = sitting.history
  animation.stop()
}

// Choosing the desk that's being played goes back to it just as it is, whatever another tab saved.
pub fn choose(next: Level) {
  end_trial()
  if next != @level or @phase == :delivered { start(next) }
}

// Saves one of My desks and starts it. Its journey and best result last only if its layout does.
// Returns false if the browser wouldn't take it, and then any stored version is just as it was.
pub fn save(id: Str, parcel: Parcel, par: Int, best_trial: Int?) -> Bool {
  desk = shelf.level_of(id, parcel, par)
  before = shelf.versions(id)

  // It may have had this layout once before, and another tab may have played on since.
  if not has_layout_of(before, desk) { forget(desk) }

  // There may be room for only one of the two. The best goes in first, as that can be taken back.
  earlier_best = records.best_on(desk)
  has_room = (best_trial else earlier_best).map(best => records.note_delivery(desk, best)) else true
  if has_room { _ = shelf.save(id, parcel, par) } else { shelf.hold(id, desk) }
  is_saved = not shelf.is_unsaved(desk)
  if not is_saved and shelf.stored(id)?.key() == desk.key() { records.put_back(desk, earlier_best) }
  for replaced in before {
    if not has_layout_of(shelf.versions(id), replaced) { forget(replaced) }
  }

  start(desk)
  is_saved
}

fn has_layout_of(versions: [Level], desk: Level) -> Bool {
  versions.any(version => version.key() == desk.key())
}

pub fn delete(doomed: Level) {
  id = doomed.id() else return
  for version in shelf.versions(id) + [doomed] { forget(version) }
  shelf.remove(id)
  if @chosen.id() != id { return }
  next = records.first_undelivered() else levels[0]
  if not @level.is_trial() { return start(next) }
  @set_aside = sitting_at(next)
  journeys.note_desk(journeys.name_of(next))
}

fn forget(gone: Level) {
  journeys.forget(gone)
  records.forget(gone)
}

pub fn restart() {
  if @turn.route.steps.is_empty() { return }
  move_on(turn_for(Route(@turn.route.start)))
  animation.stop()
}

// A journey that has come back has no history, but it has its steps.
pub fn take_back() {
  if not @can_undo { return }
  if not @history.undo(edit @turn) { @turn = turn_before(@turn.route) }
  keep_journey()
  animation.stop()
}

fn move_on(next: Turn) {
  @history.record(@turn)
  @turn = next
  keep_journey()
}

fn keep_journey() {
  if not @level.is_trial() { journeys.keep(@level, @turn.route) }
}

pub fn propose(next: Plan) {
  if @phase == :planning { @turn.plan = next }
}

pub fn pick(net: Net) { propose(@choices.picked(@plan, net)) }
pub fn lay(layout: Layout) { propose(@choices.laid(@plan, layout)) }

pub fn aim_at(cell: Cell) {
  if @journey.sheet is some(sheet) {
    if sheet.covers(cell) { @turn.plan.aim = cell }
  } else if @journey.desk.has(cell) {
    propose(@choices.aimed(@plan, cell))
  }
}

// Goes forward or back through the ways to unfold, or through the flaps once they're open.
pub fn browse(step: Int) {
  sheet = @journey.sheet else return propose(@choices.stepped(@plan, step))
  index = sheet.flaps().find_where(flap => flap.cell == @plan.aim) else 0
  aim_at(sheet.flaps()[(index + step).floor_mod(5)].cell)
}

pub fn make_move() {
  if @phase == :open { close_around(@plan.aim) } else { unfold() }
}

fn unfold() {
  if animation.is_traveling or @phase != :planning { return }
  sheet = @plan.layout.open(@journey.cube)
  open = @turn.route.then(:unfold(@plan.layout)) else return animation.play([:balking(sheet)])
  kept = sheet.flaps().first_where(flap => flap.cell == @plan.aim) else sheet.flaps()[4]
  animation.play([:opening(sheet, @journey)])
  move_on(Turn { route: open, plan: Plan { ..@plan, aim: kept.cell } })
}

pub fn close_around(cell: Cell) {
  if animation.is_traveling { return }
  sheet = @journey.sheet else return
  closed = @turn.route.then(:close(cell)) else return
  var motions: List<Motion> = [:closing(sheet.hung_from(closed.end.cube))]
  if closed.end.is_delivered() {
    motions.push(:posting)
    note_delivery(closed.end.foldings.size)
  }

  animation.play(motions)
  move_on(turn_for(closed))
}

fn note_delivery(foldings: Int) {
  if @level.source is :trial(design) { return draft.note_delivery(design, foldings, @level.par) }
  records.note_delivery(@level, foldings)
}
