// Where the paper is while it opens and closes. `openness` runs from 0 for a cube to 1 for a net.
import math { pi }
import ../rules/cube { Cube }
import ../rules/erasers { shoved }
import ../rules/grid { Cell }
import ../rules/nets { layouts }
import ../rules/sheet { Sheet, Square }
import ./space { Plate, Point, center_of }

pub data Panel { square: Square, plate: Plate }

// Goes gently from 0 to 1, as `value` goes from `start` to `end`.
pub fn eased(value: F64, start: F64, end: F64) -> F64 {
  part = ((value - start) / (end - start)).clamp(0.0, 1.0)
  part * part * (3.0 - 2.0 * part)
}

// How open each square's own crease is. A flap starts to open when the one that it hangs from is
// partway down, so the paper unrolls.
fn crease_openings(sheet: Sheet, openness: F64) -> List<F64> {
  var starts = List<F64>()
  for square in sheet.squares {
    parent = square.crease?.parent else 0
    starts.push(if parent == 0 { 0.0 } else { starts[parent] + 0.4 })
  }

  length = (starts.max() else 0.0) + 1.0
  starts.map(start => eased(openness * length, start, start + 1.0))
}

pub fn panels_of(sheet: Sheet, openness: F64) -> List<Panel> {
  openings = crease_openings(sheet, openness)
  var panels = List<Panel>()
  for index, square in sheet.squares {
    plate = if square.crease is some(crease) {
      panels[crease.parent].plate.hinged(crease.heading, (1.0 - openings[index]) * pi / 2.0)
    } else {
      Plate { center: center_of(square.cell) }
    }

    panels.push(Panel { square, plate })
  }

  panels
}

// The three faces of a closed cube that can be seen. Any net folds up to the same ones.
pub fn outside_of(cube: Cube) -> List<Panel> {
  panels_of(layouts[0].open(cube), 0.0).filter(panel => panel.plate.shows_outside())
}

// The faces that can be seen of a cube that tumbles with its middle at the origin.
pub fn tumbling(cube: Cube, angle: F64) -> List<Panel> {
  var panels = panels_of(layouts[0].open(cube), 0.0)
  for edit panel in panels {
    up = panel.plate.up.tumbled(angle)
    east = panel.plate.east.tumbled(angle)
    south = panel.plate.south.tumbled(angle)
    panel.plate = Plate { center: up * -0.5, east, south, up }
  }

  panels.filter(panel => panel.plate.shows_outside())
}

// Each eraser keeps just ahead of the flap that shoves it.
pub fn sliding_erasers(before: [Cell], sheet: Sheet, openness: F64) -> List<Point> {
  openings = crease_openings(sheet, openness)
  var cells: List<Cell> = before, points = before.map(center_of)
  for index, square in sheet.squares {
    crease = square.crease else continue
    after = shoved(cells, square.cell, crease.heading, []) catch _ { panic("only a pin can jam") }
    part = eased(openings[index], 0.0, 0.7)
    for i, cell in after { points[i] += center_of(cell.minus(cells[i])) * part }
    cells = after
  }

  points
}
