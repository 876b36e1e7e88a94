import ./levels { drawing_of, levels }
import ./model { could_go_on, fewest_foldings, random_desk }
import ./solver { jammed_gap }

test "a copy of any of the twelve has its par" {
  level = levels[each(0..12)]
  expect appraise(level.desk()) == :par(level.par)
}

// A mat with this top row, and a wall of pins down the rest of column E.
fn walled(top: Str) -> Desk {
  Desk.read("{top}\n. . . . * . . .\n. C . . * . E .\n. . . . * . . .\n. . . . * . . .")
}

test "a gap in a wall lets the cube through, unless an eraser jams it" {
  expect appraise(walled(". . . . * . . .")) == :hopeless([])
  expect appraise(walled(". . . . . . * .")) == :par(2)
  expect appraise(walled(". . . . . = * .")) == :hopeless([])
  expect appraise(walled(". . . . . = . .")) == :par(2)
}

test "desk 4 takes one folding less without its erasers" {
  expect appraise(Desk { ..levels[3].desk(), erasers: [] }) == :par(2)
}

fn desk_2_with(stamp: Str) -> Desk { Desk.read(drawing_of(levels[1]).replace("v^", stamp)) }

test "half of an upright stamp's directions are impossible, and the other half would cure it" {
  for desk in ["V^", "Vv"].map(desk_2_with) {
    expect appraise(desk) == :hopeless([Misfit { stamp: desk.stamps[0], cures: [:east, :west] }])
  }

  expect ["V>", "V<", "r<"].map(stamp => appraise(desk_2_with(stamp)))
    == [:par(1), :par(2), :par(3)]
}

test "a stamp behind a wall has no cure, and one that can go on isn't blamed for the wall" {
  desk = walled("r^ . . . * b^ . .")
  expect appraise(desk) == :hopeless([Misfit { stamp: desk.stamps[1], cures: [] }])
}

test "the plain game agrees on the par, on which stamps can't go on, and on the cures" (seed: u32) {
  set_time_limit(240s)
  desk = random_desk(seed, width: 5, height: 4, pins: Int(seed % 4), erasers: 1, stamps: 2)
  misfits = desk.stamps.filter(stamp => not could_go_on(stamp, desk)).map(stamp => Misfit {
    stamp,
    cures: Heading.all.filter(heading => could_go_on(Stamp { ..stamp, heading }, desk)),
  })

  // The plain game is slow to find a desk hopeless, and has no need to if a stamp can't go on.
  fewest = if misfits.is_empty() { fewest_foldings(desk) } else { none }
  expect appraise(desk) == if fewest is some(par) { :par(par) } else { :hopeless(misfits) }
}

test "it gives up with a bound, but not before it has looked for a stamp that can't go on" {
  set_time_limit(120s)
  expect appraise(Desk.read(jammed_gap), work_limit: 20_000) == :at_least(4)
  cornered = Desk.read(
    jammed_gap
      .replace(". . . . . . . * . .", "r^ * . . . . . * . .")
      .replace(". . . . = . . *", "* . . . = . . *")
  )
  expect appraise(cornered, work_limit: 20_000)
    == :hopeless([Misfit { stamp: cornered.stamps[0], cures: [] }])
}
