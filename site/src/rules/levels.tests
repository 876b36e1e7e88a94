import ./grid { Cell }

fn word_for(desk: Desk, cell: Cell) -> Text {
  if desk.stamps.first_where(stamp => stamp.cell == cell) is some(stamp) {
    initial = stamp.requested.name.first_bytes(1)
    arrow = ["^", ">", "v", "<"][Int(stamp.heading)]
    return if stamp.must_be_upright { "{initial.upper_ascii()}{arrow}" } else { "{initial}{arrow}" }
  }

  if cell == desk.start { return "C" }
  if cell == desk.envelope { return "E" }
  if desk.pins.has(cell) { "*" } else if desk.erasers.has(cell) { "=" } else { "." }
}

pub fn drawing_of(level: Level) -> Text {
  :drawn(drawing) = level.source else panic("it's one of the twelve")
  drawing
}

// A stray word or a short row reads as empty squares, and the desk would still be tidy.
test "each desk has just what its drawing shows" {
  level = levels[each(0..12)]
  desk = level.desk()
  expect drawing_of(level).lines().map(line => line.words().list().join(" "))
    == List.filled_by(desk.height, y => {
      List.filled_by(desk.width, x => word_for(desk, Cell { x, y })).join(" ")
    })
}

// The key of a desk that a player has made always has a slash.
expect levels.all(level => not level.key().has('/'))
  and Set.of(levels.map(level => level.key())).size == 12
