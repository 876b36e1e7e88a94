// Everything that stands on the mat at one moment.
import ../rules/grid { Cell }
import ../rules/journey { Journey }
import ../rules/stamps { Stamp }
import ./folding { Panel, outside_of, panels_of }
import ./space { Point, center_of }

pub data Frame { panels: List<Panel>, erasers: List<Point>, pins: List<Cell>, stamps: List<Stamp> }

pub fn at_rest(journey: Journey) -> Frame {
  Frame {
    panels: if journey.sheet is some(sheet) {
      panels_of(sheet, 1.0)
    } else {
      outside_of(journey.cube)
    },
    erasers: journey.erasers.map(center_of),
    pins: journey.desk.pins,
    stamps: journey.stamps,
  }
}

pub type Kind = paper(Panel) | eraser(index: Int) | pin(Cell)
pub data Thing { key name: Text, kind: Kind, middle: Point }

// SVG paints in order, so what lies flat comes first, and then the rest from back to front.
pub fn Frame.in_painting_order(self) -> List<Thing> {
  var things = @panels.map(panel => Thing {
    name: panel.square.face().name,
    kind: :paper(panel),
    middle: panel.plate.center,
  })

  for index, at in @erasers {
    things.push(Thing {
      name: "eraser {index}",
      kind: :eraser(index),
      middle: at + Point { z: 0.15 },
    })
  }

  for index, cell in @pins {
    things.push(Thing {
      name: "pin {index}",
      kind: :pin(cell),
      middle: center_of(cell) + Point { z: 0.4 },
    })
  }

  things.sorted_by(thing => (thing.middle.z > 0.01, thing.middle.nearness()))
}
