// The cube's way across a desk. The only moves are to unfold it and to close it again.
import ./cube { Cube }
import ./desk { Desk }
import ./erasers { Jam, are_apart, pushed_by, swept }
import ./grid { Cell }
import ./nets { Layout, Net }
import ./sheet { Sheet }
import ./stamps { Stamp }

pub type Refusal = covers_pin(Cell) | jams(Jam) | leaves_mat(Cell)

pub data Folding { net: Net, from: Cell }

pub type Journey {
  pub readonly desk: Frozen<Desk>,
  pub readonly cube: Cube,
  pub readonly sheet: Sheet?,  // This is none while the cube is closed.
  pub readonly erasers: List<Cell>,
  pub readonly stamps: List<Stamp>,
  pub readonly foldings: List<Folding>,
}
  // Nothing is ever on a pin, and the paper is never off the mat.
  claim @desk.has(@cube.cell) and not @desk.pins.has(@cube.cell)
  claim if @sheet is some(sheet) { fits(sheet, @desk) }
  claim every eraser in @erasers { not @desk.pins.has(eraser) }
  // No eraser is ever lost, or pushed onto another.
  claim @erasers.size == @desk.erasers.size and are_apart(@erasers)
  // No eraser is ever under the cube, or under the open paper.
  claim not @erasers.has(@cube.cell)
  claim if @sheet is some(sheet) {
    every square in sheet.squares { not @erasers.has(square.cell) }
  }
  // The pins are all on the mat, and paper could lie on the envelope and on each stamp.
  claim every pin in @desk.pins { @desk.has(pin) }
  claim @desk.has(@desk.envelope) and not @desk.pins.has(@desk.envelope)
  claim every stamp in @stamps { @desk.has(stamp.cell) and not @desk.pins.has(stamp.cell) }
  // The stamps are always the desk's own, and all that can change is where they're stuck.
  claim @stamps.size == @desk.stamps.size
    and every i, stamp in @stamps { Stamp { ..stamp, stuck: none } == @desk.stamps[i] }

spec fn fits(sheet: Sheet, desk: Desk) -> Bool {
  every square in sheet.squares { desk.has(square.cell) and not desk.pins.has(square.cell) }
}

pub fn Journey.new(desk: Desk) -> Journey {
  require desk.is_tidy()
  claim result.desk == Frozen.of(desk) and result.cube == Cube { cell: desk.start }
  claim result.erasers == desk.erasers and result.stamps == desk.stamps
  claim result.sheet is none and result.foldings.is_empty()

  // Nothing starts out under the cube, or stuck to it.
  claim not result.erasers.has(desk.start) and desk.envelope != desk.start
  claim every stamp in result.stamps { stamp.cell != desk.start and stamp.stuck is none }

  Journey {
    desk: Frozen.of(desk),
    cube: Cube { cell: desk.start },
    sheet: none,
    erasers: desk.erasers,
    stamps: desk.stamps,
    foldings: [],
  }
}

pub fn Journey.unfolded(self, layout: Layout) -> Journey fails Refusal {
  spec paper = layout.open(@cube)
  spec landed = pushed_by(@erasers, paper.squares)
  require @sheet is none

  // It's refused just when a flap would cover a pin or leave the mat, or an eraser would end on a
  // pin, and the reason that's given is true.
  claim succeeds == (fits(paper, @desk) and every eraser in landed { not @desk.pins.has(eraser) })
  claim if fails :covers_pin(cell) { paper.covers(cell) and @desk.pins.has(cell) }
  claim if fails :leaves_mat(cell) { paper.covers(cell) and not @desk.has(cell) }
  claim if fails :jams(jam) { landed.has(jam.pin) and @desk.pins.has(jam.pin) }

  claim if succeeds { result.erasers == landed }
  claim if succeeds { result.sheet == paper and result.cube == @cube }
  claim if succeeds { result.desk == @desk }
  claim if succeeds {
    result.sheet is some(sheet) and result.stamps == @stamps.map(stamp => stamp.under(sheet))
  }

  // No unfolding moves or turns a stamp that's already on the cube.
  claim if succeeds {
    every i, stamp in @stamps { stamp.stuck is none or result.stamps[i] == stamp }
  }

  claim if succeeds {
    result.foldings == @foldings + [Folding { net: layout.net, from: @cube.cell }]
  }

  sheet = layout.open(@cube)
  if sheet.squares.first_where(square => @desk.pins.has(square.cell)) is some(square) {
    fail Refusal.covers_pin(square.cell)
  }

  if sheet.squares.first_where(square => not @desk.has(square.cell)) is some(square) {
    fail Refusal.leaves_mat(square.cell)
  }

  erasers = swept(@erasers, sheet, @desk.pins) catch jam { fail Refusal.jams(jam) }
  stamps = @stamps.map(stamp => stamp.under(sheet))
  Journey {
    ..self,
    sheet,
    erasers,
    stamps,
    foldings: @foldings + [Folding { net: layout.net, from: @cube.cell }],
  }
}

// Closes the cube around the flap on this cell. It has to be a flap, since the cube travels by
// closing around a different face.
pub fn Journey.closed(self, cell: Cell) -> Journey? {
  claim (result is not none)
    == (@sheet is some(sheet) and sheet.covers(cell) and cell != @cube.cell)
  claim if result is some(after) {
    after.sheet is none
      and after.cube.cell == cell
      and after.cube == @sheet?.square_at(cell)?.cube()
  }

  // Each stamp keeps its face and its orientation through the fold.
  claim if result is some(after) { after.stamps == @stamps and after.erasers == @erasers }

  // A folding is counted when it opens, so closing leaves the score as it is.
  claim if result is some(after) { after.foldings == @foldings and after.desk == @desk }

  kept = try (try @sheet).square_at(cell)
  if cell == @cube.cell { return none }
  Journey { ..self, cube: kept.cube(), sheet: none }
}

pub fn Journey.is_delivered(self) -> Bool {
  spec is_stamped_as_asked = every stamp in @stamps {
    stamp.stuck is some(stuck)
      and stuck.face == stamp.requested
      and (stuck.top == stamp.requested.top() or not stamp.must_be_upright)
  }

  claim result == (@sheet is none and @cube.cell == @desk.envelope and is_stamped_as_asked)

  @sheet is none
    and @cube.cell == @desk.envelope
    and @stamps.all(stamp => stamp.status() == :placed)
}

pub fn Journey.spoiled_stamp(self) -> Stamp? { @stamps.first_where(stamp => stamp.is_spoiled()) }

pub fn Journey.picked_since(self, before: Journey) -> List<Stamp> {
  @stamps.filter(stamp => not before.stamps.has(stamp))
}

// Where each eraser that has moved was, and where it is now.
pub fn Journey.shoved_since(self, before: Journey) -> List<(Cell, Cell)> {
  List
    .filled_by(@erasers.size, i => (before.erasers[i], @erasers[i]))
    .filter(((was, now)) => was != now)
}
