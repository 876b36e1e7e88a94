// How many foldings would deliver the cube from each place, if the desk had no erasers. An eraser
// can forbid a move, but never changes where one takes the cube or what it picks up. So no real
// delivery is shorter than the chart says.
//
// It's worked out backward from the envelope, a little at a time.
import ./cube { Cube, Pose }
import ./desk { Desk }
import ./grid { Cell, origin }
import ./journey { Journey }
import ./nets { Layout, layouts, poses }
import ./route { Step }
import ./stamps { Stamp }

// Whatever a journey can do, it could do on the same desk without erasers, and to the same effect.
pub proof fn erasers_only_forbid(real: Journey, bare: Journey, layout: Layout, cell: Cell) {
  require is_bare_twin(bare, real)
  claim if real.sheet is none and real.unfolded(layout) returns open {
    is_bare_twin(bare.unfolded(layout), open)
  }

  claim if real.closed(cell) is some(closed) {
    bare.closed(cell) is some(twin) and is_bare_twin(twin, closed)
  }

  claim bare.is_delivered() == real.is_delivered()
}

spec fn is_bare_twin(bare: Journey, real: Journey) -> Bool {
  bare.desk == Frozen.of(Desk { ..real.desk, erasers: [] })
    and bare.cube == real.cube
    and bare.sheet == real.sheet
    and bare.stamps == real.stamps
}

// A set of the desk's stamps, with a bit for each.
type Stamps = Int

// A net on the mat, as `layout` lies from `cell`. The cube can open into it from any of its
// stances, and close into any other. `pickings` are the sets of stamps that it could pick up
// unspoiled.
data Paper {
  number: Int,
  cell: Cell,
  layout: Layout,
  stances: List<Int>,
  covered: Stamps,
  pickings: List<Stamps>,
}

data Place { stance: Int, loose: Stamps }

const places_per_advance = 100

pub type Chart {
  desk: Frozen<Desk>,
  loose: Stamps,  // No other stamp can be loose later in the journey.
  unsurveyed: List<Cell>,
  papers_by_stance: List<List<Frozen<Paper>>>,
  foldings_by_place: List<Int?>,
  // A stance waits once for all of its places that take as many foldings.
  waiting: Deque<(Int, Int)> = Deque(),
  latest_by_stance: List<Int?>,
  papers_made: Int = 0,
  // For each paper and each set of loose stamps, how many of its closings have been traced back.
  traced: List<u8> = [],
}

// A number for a cube's square and pose. Two of its faces fix the pose.
const stances_per_cell = 36

fn stance_of(cube: Cube, desk: Desk) -> Int {
  pose = Int(cube.pose.down) * 6 + Int(cube.pose.side(:north))
  (cube.cell.y * desk.width + cube.cell.x) * stances_per_cell + pose
}

fn those_of(stamps: [Stamp], is_wanted: fn(Stamp) -> Bool) -> Stamps {
  var found = 0
  for index, stamp in stamps {
    if is_wanted(stamp) { found |= 1 << index }
  }

  found
}

fn subsets_of(stamps: Stamps) -> List<Stamps> {
  List.filled_by(stamps + 1, subset => subset).filter(subset => (subset & stamps) == subset)
}

pub fn Chart.new(journey: Journey) -> Chart {
  desk = journey.desk
  stances = desk.width * desk.height * stances_per_cell
  loose = those_of(journey.stamps, stamp => stamp.stuck is none)
  var chart = Chart {
    desk,
    loose,
    unsurveyed: desk.cells(),
    papers_by_stance: List.filled(stances, []),
    foldings_by_place: List.filled(stances * (loose + 1), none),
    latest_by_stance: List.filled(stances, none),
  }

  for pose in poses {
    chart.mark(Place { stance: stance_of(Cube { cell: desk.envelope, pose }, desk), loose: 0 }, 0)
  }

  chart
}

pub fn Chart.is_complete(self) -> Bool { @waiting.is_empty() }

// The steps that could begin a delivery, each with the foldings that it would take. The journey has
// to have come on from the chart's own, and spoiled no stamp.
pub fn Chart.steps_from(self, journey: Journey) -> List<(Step, Int)> {
  require @is_complete()

  loose = those_of(journey.stamps, stamp => stamp.stuck is none)
  if journey.sheet is some(sheet) {
    return sheet.flaps().filter_map(flap => {
      (Step.close(flap.cell), try @foldings_from(stance_of(flap.cube(), @desk), loose))
    })
  }

  from = stance_of(journey.cube, @desk)
  @papers_by_stance[from].filter_map(paper => {
    if not paper.pickings.has(loose & paper.covered) { return none }
    flaps = paper.stances.filter(stance => stance != from)
    rest = try flaps.filter_map(stance => @foldings_from(stance, loose & ~paper.covered)).min()
    (Step.unfold(paper.layout.slid(paper.cell.minus(journey.cube.cell))), rest + 1)
  })
}

fn Chart.foldings_from(self, stance: Int, loose: Stamps) -> Int? {
  @foldings_by_place[@index_of(Place { stance, loose })]
}

pub fn Chart.advance(edit self) {
  if @unsurveyed.pop() is some(cell) { return @survey(cell) }
  var places = 0
  while places < places_per_advance {
    (stance, foldings) = @waiting.pop_front() else return
    sets = subsets_of(@loose).filter(loose => @foldings_from(stance, loose) == foldings)
    for paper in copy @papers_by_stance[stance] {
      for loose in sets {
        if (paper.covered & loose) == 0 {
          @mark_ways_into(Place { stance, loose }, paper, foldings + 1)
        }
      }
    }

    places += sets.size
  }
}

// A paper is the same from all its squares, so it's opened only from the first.
fn Chart.survey(edit self, cell: Cell) {
  for layout in layouts {
    if layout.offsets[0] != origin { continue }
    if not layout.cells(cell).all(covered => @desk.is_clear(covered)) { continue }
    for pose in poses {
      paper = Frozen.of(paper_of(@papers_made, layout, Cube { cell, pose }, @desk))
      @papers_made += 1
      @traced.grow_by(@loose + 1, 0)
      for stance in paper.stances { @papers_by_stance[stance].push(paper) }
    }
  }
}

fn paper_of(number: Int, layout: Layout, cube: Cube, desk: Desk) -> Paper {
  sheet = layout.open(cube)
  Paper {
    number,
    cell: cube.cell,
    layout,
    stances: sheet.squares.map(square => stance_of(square.cube(), desk)),
    covered: those_of(desk.stamps, stamp => sheet.covers(stamp.cell)),
    pickings: subsets_of(those_of(desk.stamps, stamp => stamp.under(sheet).status() == :placed)),
  }
}

fn Chart.mark_ways_into(edit self, place: Place, paper: Paper, foldings: Int) {
  // A paper's two best closings serve all six stances, since each serves all but its own.
  index = paper.number * (@loose + 1) + place.loose
  if @traced[index] == 2 { return }
  @traced[index] += 1
  for picked in paper.pickings {
    if (picked & @loose) != picked { continue }
    for stance in paper.stances {
      if stance != place.stance {
        @mark(Place { stance, loose: place.loose | picked }, foldings)
      }
    }
  }
}

fn Chart.mark(edit self, place: Place, foldings: Int) {
  index = @index_of(place)
  if @foldings_by_place[index] is not none { return }
  @foldings_by_place[index] = foldings
  if @latest_by_stance[place.stance] != foldings {
    @latest_by_stance[place.stance] = foldings
    @waiting.push_back((place.stance, foldings))
  }
}

fn Chart.index_of(self, place: Place) -> Int { place.loose * @papers_by_stance.size + place.stance }

// For each of the desk's stamps, every way that the first flap to land on it could lie, if there
// were no erasers and no other stamps.
pub fn first_landings(desk: Desk) -> List<List<Pose>> {
  var chart = Chart(Journey(desk))
  while not chart.unsurveyed.is_empty() { chart.advance() }
  List.filled_by(desk.stamps.size, index => chart.first_landings_on(index))
}

fn Chart.first_landings_on(self, index: Int) -> List<Pose> {
  var waiting: List<Int> = [stance_of(Cube { cell: @desk.start }, @desk)]
  var reached = Set.of(waiting), landed = Set<Int>()
  while waiting.pop() is some(from) {
    for paper in @papers_by_stance[from] {
      is_landing = (paper.covered & (1 << index)) != 0
      for stance in paper.stances {
        if is_landing { landed.add(stance) } else if reached.add(stance) { waiting.push(stance) }
      }
    }
  }

  poses.filter(pose => landed.has(stance_of(Cube { cell: @desk.stamps[index].cell, pose }, @desk)))
}
