import test_tabs { BrowserTab, css }
import ../helpers { click_all, make_blank, picture, remark, square }

with test_tabs

fn drag(tab: BrowserTab, from: Str, to: Str) {
  tab.hover(css(square(from)))
  tab.pointer_down()
  tab.hover(css(if to == "" { "h1" } else { square(to) }))
  tab.pointer_up()
}

test "a mouse drags a thing to an empty square, whichever tool is in hand" {
  set_time_limit(120s)
  tab = make_blank()
  click_all(tab, "Pin A1")
  for (from, to) in [("A1", "D5"), ("G3", "F4"), ("H1", "H2"), ("D5", ""), ("D5", "F4")] {
    drag(tab, from, to)
  }

  expect picture(tab) == "The cube is on B3, and the envelope on F4. Pins: D5."
  expect remark(tab) == "F4 is taken, and a square holds one thing."
}

test "the cube can be taken by its top, which is drawn over the square behind it" {
  set_time_limit(120s)
  tab = make_blank()
  drag(tab, "B2", "C4")
  click_all(tab, "C3 D2 Pin D1 Select D1 A1")
  expect picture(tab) == "The cube is on D2, and the envelope on G3. Pins: A1."
}
