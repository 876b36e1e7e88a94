import test_tabs { BrowserTab, css, wait }
import ./helpers {
  are_in_view, click_all, copy_desk, copy_link, count, first_route, follow_hints, follow_link,
  go_back, go_halfway, go_on, go_the_long_way, go_the_other_half, go_the_short_way, go_to_desk,
  make_blank, make_short_desk, my_desks, open_game, open_mine, picture, play, press_all, remark,
  save_short_desk, shelve, short_desk, short_flaps, slip, stamps, tap_all, try_it, unfold_over,
  verdict,
}

with test_tabs

test "a trial is marked as one, earns stars, and has no link and no place among My desks" {
  set_time_limit(120s)
  tab = open_game()
  make_short_desk(tab)
  try_it(tab)
  expect slip(tab) == ["Trial", "My desk", "0", "par 1"] and tab.is_visible("This is a trial.")
  expect tab.count(css("[aria-label^=Share]")) == 0
  go_the_long_way(tab)
  expect tab.count(css(".earned")) == 2
  play(tab, ["Play again"])
  expect slip(tab) == ["Trial", "My desk", "0", "par 1"] and tab.is_disabled("Undo")
  go_the_short_way(tab)
  expect tab.count(css(".earned")) == 3 and my_desks(tab).is_empty()
  play(tab, [css(".receipt .primary")])
  expect verdict(tab) == "The par is 1. Your best is 1."
  play(tab, ["Leave"])
  expect tab.is_visible("Desk 1 of 12")
}

test "an unfinished trial isn't kept, and the draft comes back with its Undo history" {
  set_time_limit(120s)
  tab = make_blank()
  click_all(tab, "Pin A1")
  try_it(tab)
  go_halfway(tab)
  tab.click(css(".trial button"))
  expect tab.texts(css(".verdict")) == ["The par is 2."]  // There's no wait for it.
  expect picture(tab) == "The cube is on B3, and the envelope on G3. Pins: A1."
  try_it(tab)
  expect count(tab) == 0 and tab.is_disabled("Undo")
  go_back(tab)
  tab.click("Undo")
  expect picture(tab) == "The cube is on B3, and the envelope on G3." and tab.is_disabled("Undo")
}

test "a trial needs a par but no title, and its hints deliver it" {
  set_time_limit(120s)
  tab = make_blank()
  click_all(tab, "Pin E1 E2 E3 E4 E5")
  expect verdict(tab) == "It can't be delivered." and tab.is_disabled("Try it")
  click_all(tab, "Remove E1 E2 E3 E4 E5")
  expect tab.is_disabled("Try it")  // The par isn't known yet.
  tab.type("Title", "")
  expect verdict(tab) == "The par is 2." and tab.is_enabled("Try it") and tab.is_disabled("Save")
  try_it(tab)
  expect slip(tab) == ["Trial", "My draft", "0", "par 2"]
  follow_hints(tab, 2)
  expect tab.texts(css(".outcome")) == ["2 foldings. It can't be done in fewer."]
  go_back(tab)
  expect tab.value("Title") == ""
}

test "a trial of a copy goes just as the desk itself does" {
  set_time_limit(240s)
  (tab, original) = (copy_desk(8), open_game(browser: "original"))
  go_to_desk(original, 8)
  try_it(tab)
  for step in "Turn move Hint move Undo Undo D5 Stairs move D5 Restart Undo Hint".words() {
    for player in [tab, original] {
      play(player, [if step == "move" { css(".move") } else { step }])
    }

    expect (picture(tab), stamps(tab), remark(tab), count(tab))
      == (picture(original), stamps(original), remark(original), count(original))
  }
}

test "a trial is played by keyboard, and its keys leave the draft alone" {
  set_time_limit(120s)
  tab = open_game()
  make_short_desk(tab)
  wait(1s)
  tab.press_in("Try it", "enter")
  press_all(tab, "u z z delete h u u", pause: 3s)
  expect tab.is_focused(css(".receipt .primary"))
  tab.press("enter")
  expect picture(tab) == "The cube is on B3, and the envelope on F4."
  tab.press("z")
  expect picture(tab) == "The cube is on B3, and the envelope on G3."
}

test "each way out of a trial keeps the draft" {
  set_time_limit(120s)
  tab = open_game()
  make_short_desk(tab)
  try_it(tab)
  unfold_over(tab, short_flaps)
  match each("reload", "list", "same desk", "other desk", "link") {
    "reload" => tab.reload()
    "list" => go_on(tab)
    "link" => {
      friend = open_game(browser: "friend")
      shelve(friend, "my/1", "Hop", short_desk(), par: 1)
      open_mine(friend, 1)
      follow_link(tab, copy_link(friend))
      expect slip(tab) == ["My desks", "Hop", "0", "par 1"]
      go_on(tab)
    }
    way => {
      number = if way == "same desk" { 1 } else { 2 }
      go_to_desk(tab, number)
      expect tab.is_visible("Desk {number} of 12") and count(tab) == 0
      go_on(tab)
    }
  }

  expect picture(tab) == "The cube is on B3, and the envelope on F4."
  expect verdict(tab) == "The par is 1." and not tab.is_visible("This is a trial.")
}

test "a damaged link doesn't end a trial, whose best is the copy's and not the desk's" {
  set_time_limit(120s)
  tab = open_game()
  save_short_desk(tab, "Hop")
  address = copy_link(tab)
  play(tab, ["Desks", "Copy Hop"])
  try_it(tab)
  go_halfway(tab)
  follow_link(tab, address.first_bytes(address.size - 5))
  expect tab.has_text(css("dialog"), "This link is damaged.")
  tab.click("Close")
  expect slip(tab) == ["Trial", "Hop", "1", "par 1"]
  expect picture(tab).starts_with("The cube is on E4,")
  go_the_other_half(tab)
  go_back(tab)
  expect verdict(tab) == "The par is 1. Your best is 2." and my_desks(tab) == ["Hop: par 1"]
}

test "the desk that was being played waits just as it was, even if it's the one that's tried" {
  set_time_limit(120s)
  tab = open_game()
  shelve(tab, "my/1", "Hop", short_desk(), par: 1)
  open_mine(tab, 1)
  go_halfway(tab)
  play(tab, ["Restart", "Desks", "Edit Hop"])
  try_it(tab)
  play(tab, ["Unfold"])
  expect my_desks(tab) == ["Hop: par 1"]
  play(tab, ["Restart"])
  go_the_short_way(tab)
  go_back(tab)
  expect tab.stored(:session, "desk") == "my/1"
  play(tab, ["Leave", "Undo"])
  expect picture(tab) == "The cube is on E4, and the envelope on F4."
  expect my_desks(tab) == ["Hop: par 1, Under way"]
  play(tab, ["Desks", "Edit Hop", "Discard"])
  try_it(tab)
  expect count(tab) == 0
}

test "deleting the desk that waits doesn't disturb the trial" {
  set_time_limit(120s)
  tab = open_game()
  play(tab, first_route)
  shelve(tab, "my/1", "Hop", short_desk(), par: 1)
  open_mine(tab, 1)
  play(tab, ["Desks", "Copy Hop"])
  try_it(tab)
  play(tab, ["Unfold", "Desks", "Delete Hop", css(".confirm .danger"), "Close"])
  expect slip(tab) == ["Trial", "Hop", "1", "par 1"]
  go_back(tab)
  play(tab, ["Leave"])
  expect tab.is_visible("Desk 2 of 12")
}

fn expect_trial_in_view(tab: BrowserTab, width: Int, height: Int) {
  (squares, tag) = (tab.bounding_boxes(css(".target")), tab.bounding_box(css(".trial")))
  expect are_in_view(squares + [tag], width, height)
  expect not (squares + tab.bounding_boxes(css("main > header"))).any(box => box.overlaps(tag))
}

test "on a phone held either way, the mat and the way back are in view, and a reload returns" {
  set_time_limit(240s)
  (width, height) = each((390, 844), (844, 390))
  tab = make_blank()
  tab.resize(width, height)
  tap_all(tab, ["Envelope", "F4", "Try it"])
  unfold_over(tab, short_flaps)
  expect_trial_in_view(tab, width, height)
  tab.reload()
  expect verdict(tab) == "The par is 1."
  expect picture(tab) == "The cube is on B3, and the envelope on F4."
}

test "on a phone, a trial of the largest mat starts in view and is delivered by touch" {
  set_time_limit(240s)
  (width, height) = each((390, 844), (844, 390), (320, 568), (568, 320))
  tab = open_game()
  make_short_desk(tab)
  tab.resize(width, height)
  tap_all(tab, ["Wider", "Wider", "Taller", "Taller"])  // These scroll to the foot of the page.
  expect not tab.overflows_horizontally(css(".bench"))
  tap_all(tab, ["Try it"])
  expect_trial_in_view(tab, width, height)
  tap_all(tab, ["Hint", "Unfold", "F4"])
  expect tab.is_visible("Delivered!") and not tab.overflows_horizontally(css(".receipt"))
  tap_all(tab, [css(".trial button")])
  expect tab.is_enabled("Try it")
}

test "on a phone held sideways, the tag covers no square of a narrow mat" {
  set_time_limit(240s)
  tab = make_blank()
  click_all(
    tab,
    "Envelope D2 Narrower Narrower Narrower Narrower {each("Shorter", "Taller Taller")}",
  )
  try_it(tab)
  for (width, height) in [(844, 390), (667, 375), (568, 320), (750, 300), (1024, 450)] {
    tab.resize(width, height)
    expect_trial_in_view(tab, width, height)
  }
}

test "How to play explains trials, and doesn't end one" {
  set_time_limit(120s)
  tab = make_blank()
  try_it(tab)
  tab.click("How to play")
  expect tab.has_text(css(".help"), "Try it plays your draft as a trial")
  tab.click("Close")
  expect tab.is_visible("This is a trial.")
}

test "a double click on the way back presses nothing in the maker, though Save appears in its place" {
  set_time_limit(120s)
  tab = open_game()
  make_short_desk(tab)
  tab.resize(1280, 800)
  try_it(tab)
  play(tab, ["Hint", "Unfold", "Fold up"])
  way_back = tab.bounding_box(css(".receipt .primary"))
  tab.double_click(css(".receipt .primary"))
  expect verdict(tab) == "The par is 1. Your best is 1." and my_desks(tab).is_empty()
  expect tab.bounding_box("Save").overlaps(way_back)
}

test "random clicks and reloads never break a trial" {
  set_time_limit(240s)
  tab = open_game()
  make_short_desk(tab)
  try_it(tab)
  tab.run_random_steps(60)
}
