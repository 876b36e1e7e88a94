import test_tabs { BrowserTab, css }
import ./helpers { choice, go_to_desk, open_game, planned, play, square }

with test_tabs

fn move_to(tab: BrowserTab, name: Str) { tab.hover(css(square(name))) }

test "dragging slides the net beneath the cube, until it's let go anywhere" {
  tab = open_game()
  expect planned(tab) == "red D4, orange A4, yellow B5, blue C4, violet B3"
  move_to(tab, "D4")
  tab.pointer_down()
  move_to(tab, "G4")
  tab.hover(css("h1"))
  tab.pointer_up()
  move_to(tab, "A4")
  expect planned(tab) == "red D4, orange E4, yellow C5, blue C4, violet C3"
}

test "a turn in the middle of a drag isn't undone by the rest of it" {
  tab = open_game()
  move_to(tab, "D4")
  tab.pointer_down()
  tab.press("t")
  turned = planned(tab)
  move_to(tab, "E4")
  expect planned(tab) == turned
}

test "pointing at an open flap previews it, and pointing elsewhere keeps that" {
  tab = open_game()
  play(tab, ["Unfold"])
  move_to(tab, "B3")
  move_to(tab, "H1")
  expect choice(tab) == "Keep violet on B3"
}

test "the largest desk fits a phone, where a tap aims" {
  tab = open_game()
  tab.resize(360, 740)
  go_to_desk(tab, 12)
  expect not tab.overflows_horizontally(css("html"))
    and not tab.overflows_horizontally(css(".tray"))
  tab.tap(css(square("A5")))
  expect choice(tab).ends_with("to A5")
}
