import ./desk { Desk }

fn choices_on(drawing: Str) -> Choices { Choices(Journey(Desk.read(drawing))) }

// Only the bolt is two squares wide, and from a corner it can lie just one way.
const corridor = "C . . . . .\n. . . . . E"

test "only the layouts that fit are offered" {
  choices = choices_on(corridor)
  expect choices.allowed.size == 1 and choices.first_plan().layout.net == :bolt
  expect choices.reaches(Cell { x: 4, y: 1 }) and not choices.reaches(Cell { x: 4, y: 0 })
  expect choices_on("C . . . . E\n. . . . = *").allowed.is_empty()
}

test "a shape that doesn't fit can still be picked, to see why" {
  choices = choices_on(corridor)
  expect choices.picked(choices.first_plan(), :cross).layout.net == :cross
}

test "aiming again goes through every way to cover a square, and comes back to the first" {
  choices = choices_on(". . . . .\nC . . . .\n. . . . E")
  aim = Cell { x: 3, y: 1 }
  first = choices.aimed(choices.first_plan(), aim)
  var plan = copy first, seen = Set<Layout>()
  for _ in choices.ways_to(aim) {
    expect plan.layout.cells(Cell { x: 0, y: 1 }).has(aim) and seen.add(plan.layout)
    plan = choices.aimed(plan, aim)
  }

  // The middle row is full, and there are four places for a flap on each side of it.
  expect plan == first and seen.size == 4 * 4
  expect choices.stepped(choices.stepped(first, -1), 1) == first
}
