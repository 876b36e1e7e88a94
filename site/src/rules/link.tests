import ./design { design_from, random_design }

fn sample() -> Parcel {
  Parcel {
    title: "Zoë's <b>post</b> & #1 100%",
    design: design_from(". . . . . *\n. . . . . .\n. . V> . . .\n. C . . E .\n. * . . = ."),
  }
}

// This is for links that the page would never give.
pub fn forged(design: Design, title: Str, bytes_changed: [(Int, u8)] = []) -> Text {
  var bytes = bytes_of(design) + title.bytes
  for (index, byte) in bytes_changed { bytes[index] = byte }
  sealed(bytes)
}

test "a link that has been sent still opens" {
  sent = "BgUAAAAAAAMAAAAAAAAAAAAAAAAAAAAAMwAAAAAAAAAAAQAAAgAAAAAAAAMAAAQAAAAAAAAAAAAAAAAA"
    + "AAAAAAAAAAAAAAAAWm_DqydzIDxiPnBvc3Q8L2I-ICYgIzEgMTAwJQ.19cf2624"
  expect read(sent) == sample() and written(sample()) == sent
}

test "any desk and title come back from their link" (seed: u32, title: Title, par: u32) {
  parcel = Parcel { title, design: random_design(seed) }
  expect read(written(parcel)) == parcel
  expect read_with_par(written_with_par(parcel, par)) == (parcel, par)
  expect read_design(written_design(parcel.design)) == parcel.design
}

test "the longest title makes a link of 319 characters" {
  expect written(Parcel { ..sample(), title: "📮".repeat(40) }).size == 319
}

test "a link that's cut short, or has any one character changed, is damaged" {
  text = written(sample())
  for at in 0..text.size {
    expect read(text.first_bytes(at)) fails Unreadable.damaged
    other = if text[at] == 'A' { "B" } else { "A" }
    changed = concat([text.bytes[..at], other, text.bytes[at + 1..]]).utf8_lossy()
    expect read(changed) fails Unreadable.damaged
  }
}

test "a link with a good checksum still has to follow the rules" {
  design = sample().design
  for title in ["", " \u{3000}", "{"x".repeat(41)}"] {
    expect read(forged(design, title)) fails Unreadable.bad_title
  }

  expect read(forged(design, "x", [(0, 11)])) fails Unreadable.breaks(:bad_width)
  expect read(forged(design, "x", [(1, 4)])) fails Unreadable.breaks(:off_mat(_))
  expect read(forged(design, "x", [(2, 1)])) fails Unreadable.breaks(:not_one_cube)
  expect read(forged(design, "x", [(2, 48)])) fails Unreadable.breaks(:second_stamp(:violet))
  for change in [(2, u8(5)), (2, 56), (72, 255)] {
    expect read(forged(design, "x", [change])) fails Unreadable.damaged
  }
}
