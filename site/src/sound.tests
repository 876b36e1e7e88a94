import test_tabs { open_tab }
import ./helpers { first_route, play }

with test_tabs

test "every kind of motion plays out with the sound on" {
  set_time_limit(120s)
  tab = open_tab("/")
  tab.set_frame_rate(4)
  play(tab, ["C5", "Unfold"] + first_route)
  expect tab.is_visible("Delivered!")
}

test "the sound stays off once it's turned off" {
  tab = open_tab("/")
  expect tab.attribute("Sound", "aria-pressed") == "true"
  tab.click("Sound")
  tab.reload()
  expect tab.attribute("Sound", "aria-pressed") == "false"
}
