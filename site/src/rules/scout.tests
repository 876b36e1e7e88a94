import ./cube { Cube }
import ./desk { Desk }
import ./grid { origin }
import ./nets { layouts, poses }
import ./route { route_on }

fn is_walled_off(journey: Journey) -> Bool {
  var scout = Scout(journey)
  while not scout.has_found_all() and not scout.is_walled_off() { scout.advance() }
  scout.is_walled_off()
}

test "however the cube stands, a shape's flaps land on the same squares, in the same way" {
  for layout in layouts {
    landings = poses.map(pose => {
      layout.open(Cube { cell: origin, pose }).squares.map(square => (square.cell, square.crease))
    })

    expect landings.all(landing => landing == landings[0])
  }
}

test "a wall matters only if the envelope or a stamp is behind it" {
  (row, expected) = each(("C . . E * .", false), ("C . . . * E", true), ("C . . E * r^", true))
  expect is_walled_off(Journey(Desk.read(". . . . * .\n{row}\n. . . . * ."))) == expected
}

test "erasers make a wall as soon as they're shoved into one" {
  moves = ["A5 B4 B6 C5 D5", "D5", "E5 F5 F6 G6 H6", "H6", "F5 G5 H4 H5 I5", "H5"]
  made = each(0..=6)
  route = route_on(10, moves[..made]) else panic("it's allowed")
  expect is_walled_off(route.end) == (made >= 5)
}
