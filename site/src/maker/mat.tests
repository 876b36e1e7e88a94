import test_tabs { BrowserTab, css, wait }
import ../helpers { are_in_view, click_all, make_blank, picture, remark, square, stamps, tap_all }

with test_tabs

fn drag(tab: BrowserTab, from: Str, to: Str) {
  tab.hover(css(square(from)))
  tab.pointer_down()
  tab.hover(css(if to == "" { "h1" } else { square(to) }))
  tab.pointer_up()
}

test "a mouse drags a thing to an empty square, whichever tool is in hand" {
  set_time_limit(120s)
  tab = make_blank()
  click_all(tab, "Pin A1")
  for (from, to) in [("A1", "D5"), ("G3", "F4"), ("H1", "H2"), ("D5", ""), ("D5", "F4")] {
    drag(tab, from, to)
  }

  expect picture(tab) == "The cube is on B3, and the envelope on F4. Pins: D5."
  expect remark(tab) == "F4 is taken, and a square holds one thing."
}

test "the cube can be taken by its top, which is drawn over the square behind it" {
  set_time_limit(120s)
  tab = make_blank()
  drag(tab, "B2", "C4")
  click_all(tab, "C3 D2 Pin D1 Select D1 A1")
  expect picture(tab) == "The cube is on D2, and the envelope on G3. Pins: A1."
}

test "on a phone held either way, the whole mat stays in view while things are chosen and tapped" {
  set_time_limit(240s)
  (width, height) = each((390, 844), (844, 390), (320, 568), (568, 320))
  tab = make_blank()
  tab.resize(width, height)
  steps = "Wider Wider Taller Taller Cube G3 A1 Envelope J7 Stamp violet Upright J1 Narrower Pin A7"
  for step in steps.words() {
    tap_all(tab, [step], pause: 1s)
    expect are_in_view(tab.bounding_boxes(css(".target, .trouble:not(.verdict)")), width, height)

    // Two of the steps are refused, and their reasons have to be in view too.
    expect tab.count(css(".trouble:not(.verdict)")) == if step is "Narrower" | "G3" { 1 } else { 0 }
  }

  expect picture(tab) == "The cube is on A1, and the envelope on J7. Pins: A7."
  expect stamps(tab) == "violet J1 rotate(0) upright"
  for part in ["html", ".toolbox", ".bench", ".label"] {
    expect not tab.overflows_horizontally(css(part))
  }
}
