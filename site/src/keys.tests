import test_tabs { BrowserTab, css, wait }
import ./helpers { choice, open_game, planned, play, press_all }

with test_tabs

test "a desk can be delivered with the keyboard alone" {
  tab = open_game()
  press_all(tab, "right right right right up", pause: 2s)
  expect choice(tab) == "Way 1 of 1 to F3"
  press_all(tab, "u left up", pause: 2s)
  expect choice(tab) == "Keep orange on E3"
  press_all(tab, "right u right right down u u", pause: 2s)
  expect tab.is_visible("Delivered!")
  press_all(tab, "u h t left enter", pause: 2s)
  expect tab.is_visible("Desk 2 of 12")
}

test "each key does what its button does" {
  (key, button) = each(
    ("t", "Turn"),
    ("f", "Flip"),
    ("n", "Next choice"),
    ("p", "Previous choice"),
    ("s", "Crank"),
    ("h", "Hint"),
  )
  (typed, clicked) = (open_game(), open_game())
  play(typed, ["Dog"])
  before = planned(typed)
  press_all(typed, key, pause: 2s)
  play(clicked, ["Dog", button])
  expect planned(typed) == planned(clicked) and planned(typed) != before
}

test "keys make no moves behind the help" {
  tab = open_game()
  tab.click("How to play")
  press_all(tab, "u escape", pause: 2s)
  expect tab.count(css("dialog")) == 0 and tab.texts(css(".count")) == ["0"]
  press_all(tab, "u", pause: 2s)
  expect tab.texts(css(".count")) == ["1"]
  press_all(tab, "z", pause: 2s)
  expect tab.texts(css(".count")) == ["0"]
}

test "the help lists the keys on a laptop that's zoomed to twice the size" {
  tab = open_game()
  tab.resize(640, 400)
  tab.click("How to play")
  tab.click("Keyboard")
  expect tab.is_visible("Aim up")
}
