// Everything that stands on the mat at one moment.
import math { pi }
import ../rules/grid { Cell }
import ../rules/journey { Journey }
import ../rules/sheet { Sheet }
import ../rules/stamps { Stamp }
import ./folding { Panel, eased, outside_of, panels_of, sliding_erasers }
import ./space { Point, center_of }

pub data Frame { panels: List<Panel>, erasers: List<Point>, pins: List<Cell>, stamps: List<Stamp> }

pub fn Frame.has_loose_stamp(self, at: Point) -> Bool {
  @stamps.any(stamp => stamp.stuck is none and center_of(stamp.cell) == at)
}

pub fn at_rest(journey: Journey) -> Frame {
  Frame {
    panels: if journey.sheet is some(sheet) {
      panels_of(sheet, 1.0)
    } else if journey.is_delivered() {
      []
    } else {
      outside_of(journey.cube)
    },
    erasers: journey.erasers.map(center_of),
    pins: journey.desk.pins,
    stamps: journey.stamps,
  }
}

// Each sheet is hung from the square that stays put.
pub type Motion = opening(sheet: Sheet, before: Journey) | closing(Sheet) | balking(Sheet) | posting

pub table Motion.milliseconds(self) -> F64 {
  :opening(_, _) => 950.0
  :closing(_)    => 900.0
  :balking(_)    => 400.0
  :posting       => 800.0
}

// The frame partway through the motion that leads to `journey`.
pub fn in_motion(journey: Journey, motion: Motion, progress: F64) -> Frame {
  var frame = at_rest(journey)
  match motion {
    :opening(sheet, before) => {
      frame.panels = panels_of(sheet, progress)
      frame.erasers = sliding_erasers(before.erasers, sheet, progress)
      frame.stamps = before.stamps
    }
    :closing(sheet) => frame.panels = panels_of(sheet, 1.0 - progress)
    :balking(sheet) => frame.panels = panels_of(sheet, 0.13 * (progress * pi).sin())
    :posting => frame.panels = hopping_in(journey, progress)
  }

  frame
}

// The cube jumps, and shrinks as it drops into the envelope.
fn hopping_in(journey: Journey, progress: F64) -> List<Panel> {
  ground = center_of(journey.cube.cell)
  size = 1.0 - eased(progress, 0.25, 1.05)
  lift = Point { z: 5.0 * progress * (1.0 - progress) }
  var panels = outside_of(journey.cube)
  for edit panel in panels {
    panel.plate.center = ground + (panel.plate.center - ground) * size + lift
    panel.plate.east *= size
    panel.plate.south *= size
  }

  panels
}

pub type Kind = paper(Panel) | eraser(index: Int) | pin(Cell)
pub data Piece { key name: Text, kind: Kind, middle: Point }

// SVG paints in order, so what lies flat comes first, and then the rest from back to front.
pub fn Frame.in_painting_order(self) -> List<Piece> {
  var pieces = @panels.map(panel => Piece {
    name: panel.square.face().name,
    kind: :paper(panel),
    middle: panel.plate.center,
  })

  for index, at in @erasers {
    pieces.push(Piece {
      name: "eraser {index}",
      kind: :eraser(index),
      middle: at + Point { z: 0.15 },
    })
  }

  for index, cell in @pins {
    pieces.push(Piece {
      name: "pin {index}",
      kind: :pin(cell),
      middle: center_of(cell) + Point { z: 0.4 },
    })
  }

  pieces.sorted_by(piece => (piece.middle.z > 0.01, piece.middle.nearness()))
}
