import test_tabs { BrowserTab, css }
import ../helpers { count, make_blank, picture, press_all, stamps }

with test_tabs

test "a desk can be laid out with the keyboard alone" {
  set_time_limit(120s)
  tab = make_blank()
  press_all(tab, "up left p enter right e space right t enter down c enter right v enter")
  expect picture(tab) == "The cube is on C2, and the envelope on D2. Pins: A1. Erasers: B1."
  press_all(tab, "s left up")
  expect tab.texts(css(".cursor")) == ["C1: red stamp"]
  press_all(tab, "enter")
  tab.press_in("blue", "enter")
  press_all(tab, "right enter left left delete left r enter")
  expect picture(tab) == "The cube is on C2, and the envelope on D2."
  expect stamps(tab) == "blue D1 rotate(0)"
  press_all(tab, "z")
  expect picture(tab).ends_with("Pins: A1.")
}

test "the cursor stays on the mat as that shrinks, and the game's keys do nothing" {
  tab = make_blank()
  press_all(tab, "right ".repeat(9) + "u")
  tab.click("Narrower")
  expect tab.texts(css(".cursor")) == ["G1: empty"]
  tab.click("Leave")
  expect count(tab) == 0
}

test "How to play explains making a desk, and lists its keys" {
  tab = make_blank()
  tab.click("How to play")
  tab.click("Keyboard, while making a desk")
  expect tab.is_visible("Making your own") and tab.is_visible("Envelope tool")
}
