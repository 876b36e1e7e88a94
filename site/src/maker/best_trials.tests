// The best trial of a draft: how it's shown and kept, and how it becomes a desk's best result.
import json
import test_tabs { BrowserTab, css, wait }
import ../helpers {
  click_all, deliver_trial, follow_hints, go_back, go_on, go_the_long_way, go_the_short_way,
  lay_out_short_desk, make_blank, make_short_desk, my_desks, offers_draft, open_game, picture, play,
  press_save, save_short_desk, short_desk, slip, title_and_pins, try_it, verdict,
}
import ../rules/design { Design }
import ../rules/link

with test_tabs

// This delivers the blank mat.
fn follow_two_hints(tab: BrowserTab) { follow_hints(tab, 2) }

test "the best trial is shown beside the par, and outlasts a reload and a worse one" {
  set_time_limit(120s)
  tab = open_game()
  make_short_desk(tab)
  try_it(tab)
  go_the_long_way(tab)
  expect tab.count(css(".earned")) == 2
  go_back(tab)
  tab.reload()
  expect verdict(tab) == "The par is 1. Your best is 2."
  deliver_trial(tab, go_the_short_way)
  expect verdict(tab) == "The par is 1. Your best is 1."
  deliver_trial(tab, go_the_long_way)
  expect verdict(tab) == "The par is 1. Your best is 1."
}

test "a delivery counts even if the page is reloaded before its receipt" {
  set_time_limit(120s)
  tab = open_game()
  make_short_desk(tab)
  try_it(tab)
  play(tab, ["Hint", "Unfold"])
  tab.click("Fold up")
  tab.reload()
  expect verdict(tab) == "The par is 1. Your best is 1."
}

test "a best trial belongs to its design, and Undo doesn't take it back" {
  set_time_limit(120s)
  tab = open_game()
  make_short_desk(tab)
  tab.type("Title", "Hop")
  deliver_trial(tab, go_the_long_way)
  click_all(tab, "Undo")
  expect tab.value("Title") == "My desk" and verdict(tab) == "The par is 1. Your best is 2."
  click_all(tab, "Pin A1")
  expect verdict(tab) == "The par is 1."
  deliver_trial(tab, go_the_short_way)
  answers = ["Undo", "Undo", "Envelope F4 Pin A1"].map(clicks => {
    click_all(tab, clicks)
    verdict(tab)
  })

  expect answers
    == ["The par is 1. Your best is 2.", "The par is 2.", "The par is 1. Your best is 1."]
}

test "a best trial is kept through Leave even if nothing was changed, until it's discarded" {
  set_time_limit(120s)
  tab = make_blank()
  deliver_trial(tab, follow_two_hints)
  click_all(tab, "Pin A1 Undo Leave")
  expect offers_draft(tab)
  tab.close()
  later = open_game()
  go_on(later)
  expect verdict(later) == "The par is 2. Your best is 2."
  try_it(later)
  play(later, ["Desks", "Make a desk"])
  expect later.has_text(css(".confirm"), "Your best trial of “My desk” hasn't been saved.")
  play(later, ["Discard"])
  expect verdict(later) == "The par is 2." and not offers_draft(open_game())
}

test "two tabs that try their drafts side by side each keep their own best" {
  set_time_limit(120s)
  (first, second) = (make_blank(), make_blank())
  for tab in [first, second] { lay_out_short_desk(tab) }
  for tab in [first, second] { try_it(tab) }
  go_the_short_way(first)
  go_the_long_way(second)
  for tab in [first, second] { tab.reload() }
  expect verdict(first) == "The par is 1. Your best is 1."
  expect verdict(second) == "The par is 1. Your best is 2."
}

test "the tab that began a draft goes on with another's later work, and its best trial" {
  set_time_limit(120s)
  first = open_game()
  make_short_desk(first)
  click_all(first, "Leave")
  second = open_game()
  go_on(second)
  click_all(second, "Pin A1")
  deliver_trial(second, go_the_short_way)
  click_all(second, "Leave")
  second.close()
  go_on(first)
  expect title_and_pins(first) == ("My desk", "A1.") and first.is_disabled("Undo")
  expect verdict(first) == "The par is 1. Your best is 1."
}

test "a trial that betters nothing is only a look, and leaves another tab's later work" {
  set_time_limit(120s)
  first = open_game()
  make_short_desk(first)
  try_it(first)
  go_the_short_way(first)
  second = open_game()
  go_on(second)
  click_all(second, "Pin A1")
  second.close()
  play(first, ["Play again"])
  go_the_short_way(first)
  go_on(first)
  expect title_and_pins(first) == ("My desk", "A1.")
}

test "where the browser can't save a best trial, the page says so, and the draft isn't lost" {
  set_time_limit(120s)
  tab = open_game()
  make_short_desk(tab)
  try_it(tab)
  tab.set_storage_full(true)
  go_the_short_way(tab)
  go_back(tab)
  expect verdict(tab) == "The par is 1. Your best is 1." and tab.count(css(".fault")) == 1
  tab.reload()
  expect verdict(tab) == "The par is 1."
  expect picture(tab) == "The cube is on B3, and the envelope on F4."
}

test "saving makes the best trial the desk's best result, whose stars aren't among the 36" {
  set_time_limit(120s)
  tab = open_game()
  make_short_desk(tab)
  deliver_trial(tab, go_the_short_way)
  expect verdict(tab) == "The par is 1. Your best is 1." and my_desks(tab).is_empty()
  tab.type("Title", "Short Hop")
  press_save(tab)
  expect slip(tab) == ["My desks", "Short Hop", "0", "par 1"]
  tab.reload()
  expect my_desks(tab) == ["Short Hop: best 1, par 1"]
  tab.click("Desks")
  expect tab.count(css(".mine .earned")) == 3 and tab.texts(css(".total")) == ["0 of 36 stars"]
  play(tab, ["Copy Short Hop"])
  expect verdict(tab) == "The par is 1."
  press_save(tab)
  expect my_desks(tab) == ["Short Hop: best 1, par 1", "Short Hop: par 1"]
}

test "of a best trial and the best result that a desk keeps, the lower stands" {
  set_time_limit(120s)
  tab = open_game()
  save_short_desk(tab, "Hop")
  expect my_desks(tab) == ["Hop: par 1"]
  go_the_long_way(tab)
  play(tab, ["Desks", "Edit Hop"])
  deliver_trial(tab, go_the_short_way)
  expect my_desks(tab) == ["Hop: best 2, par 1"]
  press_save(tab)
  expect tab.count(css(".confirm")) == 0 and my_desks(tab) == ["Hop: best 1, par 1"]
  play(tab, ["Desks", "Edit Hop"])
  deliver_trial(tab, go_the_long_way)
  press_save(tab)
  expect my_desks(tab) == ["Hop: best 1, par 1"]
}

test "a new design gets its own best trial, and neither the old result nor another design's trial" {
  set_time_limit(120s)
  tab = open_game()
  make_short_desk(tab)
  deliver_trial(tab, go_the_short_way)
  press_save(tab)
  play(tab, ["Desks", "Edit My desk", "Pin", "A1"])
  deliver_trial(tab, go_the_long_way)
  play(tab, ["Save", "Cancel"])
  expect my_desks(tab) == ["My desk: best 1, par 1"]
  play(tab, ["Save", "Save anyway"])
  expect my_desks(tab) == ["My desk: best 2, par 1"]
  play(tab, ["Desks", "Edit My desk"])
  deliver_trial(tab, go_the_short_way)
  play(tab, ["Pin", "H1", "Save", "Save anyway"])
  expect my_desks(tab) == ["My desk: par 1"]
}

test "a better result from another tab outlasts the saving of a trial" {
  set_time_limit(120s)
  tab = open_game()
  save_short_desk(tab, "Hop")
  other = open_game()
  play(tab, ["Desks", "Edit Hop"])
  deliver_trial(tab, go_the_long_way)
  go_the_short_way(other)
  press_save(tab)
  expect my_desks(tab) == ["Hop: best 1, par 1"]
}

// Changes the best trial that's kept for this design, and reloads.
fn alter_best(tab: BrowserTab, design: Design, from: Int, to: Int) {
  key = link.written_design(design)
  for area in [test_tabs.TabStorageArea.local, :session] {
    var kept = json.parse(tab.stored(area, "draft") else panic("it's kept")).tree()
    expect kept.at("bests").at(key).int() == from
    expect kept.put_at(["bests", key], json.from_int(to))
    tab.store(area, "draft", kept.json())
  }

  tab.reload()
}

test "a best trial that's below the par isn't shown or saved" {
  set_time_limit(120s)
  tab = open_game()
  make_short_desk(tab)
  deliver_trial(tab, go_the_short_way)
  alter_best(tab, short_desk(), from: 1, to: -4)
  expect verdict(tab) == "The par is 1."
  expect picture(tab) == "The cube is on B3, and the envelope on F4."
  play(tab, ["Save"])
  expect my_desks(tab) == ["My desk: par 1"]
}

test "a kept best trial is shown only beside a par that allows it, and otherwise gives way" {
  set_time_limit(120s)
  kept = each(0, 1, 2, 3)
  tab = make_blank()
  deliver_trial(tab, follow_two_hints)
  alter_best(tab, Design.blank(), from: 2, to: kept)
  expect verdict(tab)
    == if kept < 2 { "The par is 2." } else { "The par is 2. Your best is {kept}." }
  click_all(tab, "Pin A1")
  wait(1s)
  tab.click("Undo")
  expect tab.texts(css(".verdict")) == ["Working out the par…"]
  deliver_trial(tab, follow_two_hints)
  expect verdict(tab) == "The par is 2. Your best is 2."
}
