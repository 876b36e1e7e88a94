// Choosing among the 384 layouts. The player names a shape or a square, and this finds a layout to
// suit. It only proposes, and the journey still decides what's allowed.
import ./grid { Cell }
import ./journey { Journey }
import ./nets { Layout, Net, layouts }

// `aim` is the square that the player wants to cover. Every layout covers the cube's own square,
// so aiming there asks for nothing.
pub data Plan { layout: Layout, aim: Cell }

// The unfoldings that a closed cube could make.
pub type Choices { journey: Journey, pub readonly allowed: List<Layout> }

pub fn Choices.new(journey: Journey) -> Choices {
  var allowed = List<Layout>()
  if journey.sheet is none {
    for layout in journey.desk.clear_layouts(journey.cube.cell) {
      _ = journey.unfolded(layout) catch _ { continue }
      allowed.push(layout)
    }
  }

  Choices { journey, allowed }
}

fn Choices.covers(self, layout: Layout, cell: Cell) -> Bool {
  layout.offsets.has(cell.minus(@journey.cube.cell))
}

pub fn Choices.reaches(self, cell: Cell) -> Bool { @allowed.any(layout => @covers(layout, cell)) }

pub fn Choices.ways_to(self, cell: Cell) -> List<Layout> {
  @allowed.filter(layout => @covers(layout, cell))
}

// If it can, a turn begins with a layout that neither spoils a stamp nor gives one away.
pub fn Choices.first_plan(self) -> Plan {
  loose = @journey.stamps.filter(stamp => stamp.stuck is none)
  layout = @allowed.min_by(way => loose.any(stamp => @covers(way, stamp.cell))) else layouts[0]
  Plan { layout, aim: @journey.cube.cell }
}

// Aiming at the same square again gives the next way to cover it.
pub fn Choices.aimed(self, plan: Plan, aim: Cell) -> Plan {
  if aim == plan.aim { @stepped(plan, 1) } else { @best(layouts, Plan { ..plan, aim }) }
}

// Picking the same shape again gives its next way.
pub fn Choices.picked(self, plan: Plan, net: Net) -> Plan {
  aim = if @reaches(plan.aim) { plan.aim } else { @journey.cube.cell }
  ways = @ways_to(aim).filter(layout => layout.net == net)
  if neighbor(ways, plan.layout, 1) is some(layout) { return Plan { layout, aim } }
  @best(layouts.filter(layout => layout.net == net), Plan { ..plan, aim })
}

// A layout that's turned or slid off its aim leaves the aim behind.
pub fn Choices.laid(self, plan: Plan, layout: Layout) -> Plan {
  Plan { layout, aim: if @covers(layout, plan.aim) { plan.aim } else { @journey.cube.cell } }
}

// Goes forward or back through the ways to cover the aim, from one shape into the next.
pub fn Choices.stepped(self, plan: Plan, step: Int) -> Plan {
  Plan { ..plan, layout: neighbor(@ways_to(plan.aim), plan.layout, step) else plan.layout }
}

fn neighbor(ways: [Layout], current: Layout, step: Int) -> Layout? {
  index = ways.find(current) else return ways.first()
  ways[(index + step).floor_mod(ways.size)]
}

// When nothing that's allowed covers the aim, a refused layout that does will show the player why.
fn Choices.best(self, candidates: [Layout], plan: Plan) -> Plan {
  desk = @journey.desk
  best = candidates.min_by(layout => {
    cells = layout.cells(@journey.cube.cell)
    (
      not cells.has(plan.aim),
      not @allowed.has(layout),
      cells.count(cell => desk.pins.has(cell) or not desk.has(cell)),
      cells.map(cell => cell.distance_squared(plan.aim)).min() else 0,
      layout.net != plan.layout.net,
      layout != plan.layout,
    )
  }) else panic("every net has layouts")

  Plan { ..plan, layout: best }
}
