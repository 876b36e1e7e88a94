// Finds out whether the cube is walled off from the envelope or a loose stamp. What stops a flap
// doesn't depend on its color, so this ignores colors, and has far fewer positions to try than a
// search for a delivery.
import ./grid { Cell }
import ./journey { Journey }
import ./position { Footing, position_of }

pub type Scout {
  waiting: Deque<Journey> = Deque(),
  seen: Set<Footing> = Set(),
  visited: Set<Cell> = Set(),
  // The cube can close on any square that a flap covers, so a delivery could visit all of these.
  wanted: List<Cell>,
}

pub fn Scout.new(journey: Journey) -> Scout {
  loose = journey.stamps.filter(stamp => stamp.stuck is none)
  var scout = Scout { wanted: loose.map(stamp => stamp.cell) + [journey.desk.envelope] }
  scout.reach(journey)
  scout
}

pub fn Scout.has_found_all(self) -> Bool { @wanted.all(cell => @visited.has(cell)) }

pub fn Scout.is_walled_off(self) -> Bool { @waiting.is_empty() and not @has_found_all() }

// Tries every unfolding from one more position, and returns how many that was.
pub fn Scout.advance(edit self) -> ignorable Int {
  journey = @waiting.pop_front() else return 0
  layouts = journey.desk.clear_layouts(journey.cube.cell)
  for layout in layouts {
    @reach(journey.unfolded(layout) catch _ { continue })
  }

  layouts.size
}

fn Scout.reach(edit self, journey: Journey) {
  if journey.sheet is some(sheet) {
    for flap in sheet.flaps() {
      @reach(journey.closed(flap.cell) else panic("the cube closes around any flap"))
    }
  } else if @seen.add(position_of(journey).footing()) {
    // New ground comes first, since it's the likeliest to lead to more.
    if @visited.add(journey.cube.cell) {
      @waiting.push_front(journey)
    } else {
      @waiting.push_back(journey)
    }
  }
}
