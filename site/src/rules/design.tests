import random
import ./levels { levels }

pub fn cell_named(name: Str) -> Cell { Cell { x: Int(name[0] - 'A'), y: Int(name[1] - '1') } }

fn Design.with_on(self, thing: Thing, names: Str) -> Design {
  var design = self
  for name in names.words() { design = design.changed(:place(cell_named(name), thing)) }
  design
}

pub fn design_from(drawing: Str) -> Design { Design.of(Desk.read(drawing)) }

fn random_change(edit rng: random.Rng) -> Change {
  cell = Cell { x: rng.below(12) - 1, y: rng.below(9) - 1 }
  other = Cell { x: rng.below(10), y: rng.below(7) }
  postage = Postage {
    face: Face.all[rng.below(6)],
    heading: Heading.all[rng.below(4)],
    must_be_upright: rng.below(2) == 0,
  }

  things: List<Thing> = [:cube, :envelope, :pin, :eraser, :eraser, :stamp(postage)]
  match rng.below(7) {
    0 | 1 => :place(cell, things[rng.below(6)])
    2 | 3 => :move(cell, other)
    4 => :remove(cell)
    5 => :restamp(cell, postage)
    else => :resize(3 + rng.below(9), 3 + rng.below(6))
  }
}

pub fn random_design(seed: u32) -> Design {
  var design = Design.blank(), rng = random.new(seed)
  for _ in 0..rng.below(400) {
    design = design.changed(random_change(edit rng)) catch _ { continue }
  }

  design
}

test "a copy of any of the twelve is that very desk" {
  desk = levels[each(0..12)].desk()
  expect Design.of(desk).desk() == desk
}

test "a mat is resized within its limits, and never so as to cut something off" {
  blank = Design.blank()
  expect blank.changed(:resize(7, 5)).desk() == Desk { ..blank.desk(), width: 7 }
  expect blank.changed(:resize(10, 7)).desk() == Desk { ..blank.desk(), width: 10, height: 7 }
  expect blank.changed(:resize(6, 5)) fails Breach.off_mat(Cell { x: 6, y: 2 })
  expect blank.with_on(:pin, "A5").changed(:resize(8, 4)) fails Breach.off_mat(Cell { x: 0, y: 4 })
  small = design_from("C E . .\n. . . .\n. . . .\n. . . .")
  for width in [3, 11] {
    expect small.changed(:resize(width, 4)) fails Breach.bad_width
  }

  for height in [3, 8] {
    expect small.changed(:resize(4, height)) fails Breach.bad_height
  }
}

test "a square holds one thing" {
  (b3, g3) = (cell_named("B3"), cell_named("G3"))
  expect Design.blank().with_on(:pin, "B3") fails Breach.taken(Cell { x: 1, y: 2 })
  expect Design.blank().changed(:move(g3, b3)) fails Breach.taken(Cell { x: 1, y: 2 })
  expect Design.blank().changed(:move(g3, g3)) == Design.blank()
}

test "there's one cube, one envelope, at most eight erasers, and one stamp for each face" {
  blank = Design.blank()
  expect blank.with_on(:cube, "A1") fails Breach.not_one_cube
  expect blank.changed(:remove(cell_named("B3"))) fails Breach.not_one_cube
  expect blank.changed(:remove(cell_named("G3"))) fails Breach.not_one_envelope
  eight = blank.with_on(:eraser, "A1 B1 C1 D1 E1 F1 G1 H1")
  expect eight.with_on(:eraser, "A2") fails Breach.too_many_erasers
  red = Postage { face: :red }
  stamped = blank.with_on(:stamp(red), "A1").with_on(:stamp(Postage { face: :blue }), "B1")
  expect stamped.with_on(:stamp(Postage { ..red, heading: :east }), "C1") fails Breach.second_stamp(
    :red
  )
  expect stamped.changed(:restamp(cell_named("B1"), red)) fails Breach.second_stamp(:red)
}

test "whatever is changed, the desk is tidy and has just what the design does" (seed: u32) {
  design = random_design(seed)
  desk = design.desk()
  expect desk.is_tidy() and Design.of(desk) == design
  expect desk.cells().count(cell => design.thing_on(cell) is not none)
    == 2 + desk.pins.size + desk.erasers.size + desk.stamps.size
}
