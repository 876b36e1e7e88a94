import test_tabs { BrowserTab, css }
import ./helpers {
  choice, count, fold_over, go_halfway, go_to_desk, open_game, picture, planned, play,
  save_short_desk, short_flaps, slip, unfold_over,
}

with test_tabs

// All that shows of a journey, leaving out the preview.
fn shown(tab: BrowserTab) -> List<Text> {
  faces = ["red", "orange", "yellow", "green", "blue", "violet"]
    .map(face => css(".pieces .paper.face-{face}"))
    .map(face => if tab.count(face) == 1 { tab.attribute(face, "transform") else "" } else { "" })
  faces + [picture(tab)] + tab.texts(css(".slip h2, .count, .state, .stop, .move"))
}

fn marked(tab: BrowserTab) -> List<Int> {
  List
    .filled_by(12, index => index + 1)
    .filter(desk => tab.has_text(css("[data-desk='{desk}']"), "Under way"))
}

fn under_way(tab: BrowserTab) -> List<Int> {
  tab.click("Desks")
  desks = marked(tab)
  tab.click("Close")
  desks
}

fn begin_desk_10(tab: BrowserTab) {
  go_to_desk(tab, 10)
  fold_over(tab, "A5 B4 B6 C5 D5", "D5")
}

fn begin_desk_12(tab: BrowserTab) {
  go_to_desk(tab, 12)
  fold_over(tab, "A6 B3 B4 B5 C5", "B3")
}

fn is_at(tab: BrowserTab, desk: Int, cube: Str, foldings: Int) -> Bool {
  tab.is_visible("Desk {desk} of 12")
    and picture(tab).starts_with("The cube is on {cube},")
    and count(tab) == foldings
    and tab.is_visible("Unfold")
}

fn is_at_b3_with_the_crown(tab: BrowserTab) -> Bool {
  is_at(tab, 12, "B3", 1) and tab.texts(css(".placed .request")) == ["yellow face"]
}

test "open paper outlasts a reload, and Undo goes back from there to the start" {
  tab = open_game()
  begin_desk_10(tab)
  unfold_over(tab, "E5 F5 F6 G6 H6")
  before = shown(tab)
  tab.reload()
  expect shown(tab) == before and count(tab) == 2 and tab.is_visible("Fold up")
  expect picture(tab).ends_with("Erasers: G4, H4, G5 and H5.")
  expect tab.attribute("Bolt", "aria-pressed") == "true" and choice(tab) == "Keep violet on H6"
  play(tab, ["Undo"])
  expect is_at(tab, 10, "D5", 1) and picture(tab).ends_with("Erasers: G4, H4, E5 and F5.")
  expect planned(tab) == "orange E5, yellow F6, green F5, blue G6, violet H6"
  play(tab, ["Undo"])
  expect choice(tab) == "Keep red on D5"
  play(tab, ["Undo"])
  expect is_at(tab, 10, "B5", 0) and tab.is_disabled("Undo")
}

test "a journey goes the same with a reload, or a look at another desk, after each press" {
  set_time_limit(120s)
  by_reload = each(true, false)
  (steady, broken) = (open_game(browser: "other"), open_game())
  for tab in [steady, broken] { go_to_desk(tab, 12) }
  for move in ["A6 B3 B4 B5 C5", "B3", "A3 B4 C2 C3 D3", "C2", "Undo", "D3"][..] + ["Undo"; 4] {
    for tab in [steady, broken] {
      if move.has(' ') { unfold_over(tab, move) } else { play(tab, [move]) }
    }

    if by_reload {
      broken.reload()
    } else {
      for desk in [3, 12] { go_to_desk(broken, desk) }
    }

    expect shown(broken) == shown(steady)
    expect broken.is_disabled("Undo") == steady.is_disabled("Undo")
  }
}

test "a reload opens the desk that was being played, and another opens where it was left" {
  tab = open_game()
  begin_desk_12(tab)
  go_to_desk(tab, 1)
  play(tab, ["F3", "Unfold", "F3"])
  tab.reload()
  expect is_at(tab, 1, "F3", 1) and under_way(tab) == [1, 12]
  go_to_desk(tab, 5)
  tab.reload()
  expect is_at(tab, 5, "B5", 0)
  go_to_desk(tab, 12)
  expect is_at_b3_with_the_crown(tab)
  tab.close()
  expect is_at_b3_with_the_crown(open_game())
}

test "Undo takes back a Restart, even one that's pressed twice" {
  tab = open_game()
  begin_desk_12(tab)
  play(tab, ["Restart", "Turn"])
  before = planned(tab)
  play(tab, ["Restart"])
  expect is_at(tab, 12, "B6", 0) and planned(tab) == before
  play(tab, ["Undo"])
  expect is_at_b3_with_the_crown(tab)
  tab.reload()
  expect is_at_b3_with_the_crown(tab)
}

test "Undo goes back through later moves and a Restart, and on to the start" {
  tab = open_game()
  begin_desk_12(tab)
  play(tab, ["Restart", "Unfold", "Undo", "Undo"])
  expect is_at_b3_with_the_crown(tab)
  play(tab, ["Undo", "Undo"])
  expect is_at(tab, 12, "B6", 0) and tab.is_disabled("Undo")
}

test "a journey that has come back can be restarted, and the Restart is kept" {
  tab = open_game()
  begin_desk_12(tab)
  tab.reload()
  play(tab, ["Restart", "Undo"])
  expect is_at_b3_with_the_crown(tab)
  play(tab, ["Restart"])
  tab.reload()
  expect is_at(tab, 12, "B6", 0) and tab.is_disabled("Undo")
}

test "a delivered desk starts afresh, and a reload just then opens the first that's undelivered" {
  tab = open_game()
  go_to_desk(tab, 2)
  fold_over(tab, "C3 C4 C5 D4 E4", "E4")
  tab.reload()
  expect is_at(tab, 1, "B4", 0)
  tab.click("Desks")
  expect tab.count(css("[data-desk='2'] .earned")) == 3 and marked(tab).is_empty()
  tab.click(css("[data-desk='2']"))
  expect is_at(tab, 2, "B4", 0) and tab.is_disabled("Undo")
}

test "a journey that's damaged or refused starts afresh, and nothing else is lost" {
  tab = open_game()
  go_to_desk(tab, 2)
  fold_over(tab, "C3 C4 C5 D4 E4", "E4")
  begin_desk_12(tab)
  begin_desk_10(tab)
  over_the_pin = `{"steps":[{"unfold":{"net":"cross","offsets":[{"x":0,"y":0},{"x":1,"y":-1},`
    + `{"x":1,"y":0},{"x":1,"y":1},{"x":2,"y":0},{"x":3,"y":0}]}},{"close":{"x":3,"y":4}}]}`
  tab.store(:local, "journey/Dead Letter Office", each(over_the_pin, "nonsense"))
  tab.reload()
  expect is_at(tab, 10, "B5", 0) and tab.is_disabled("Undo")
  tab.click("Desks")
  expect tab.texts(css("[data-desk='2'] small")) == ["best 1, par 1"] and marked(tab) == [12]
  tab.click(css("[data-desk='12']"))
  expect is_at_b3_with_the_crown(tab)
}

test "two tabs that move by turns on different desks each keep their own" {
  (first, second) = (open_game(), open_game())
  go_to_desk(first, 10)
  second.reload()
  expect is_at(second, 1, "B4", 0)
  go_to_desk(second, 12)
  unfold_over(first, "A5 B4 B6 C5 D5")
  unfold_over(second, "A6 B3 B4 B5 C5")
  play(first, ["D5"])
  play(second, ["B3"])
  for tab in [first, second] { tab.reload() }
  expect is_at(first, 10, "D5", 1) and is_at_b3_with_the_crown(second)
  go_to_desk(first, 12)
  expect is_at_b3_with_the_crown(first)
}

test "of two tabs on one desk, each plays on as it was, and the last to move is kept" {
  first = open_game()
  save_short_desk(first, "Hop")
  second = open_game()
  expect slip(second) == ["My desks", "Hop", "0", "par 1"]
  go_halfway(first)
  fold_over(second, short_flaps, "D4")
  expect picture(first).starts_with("The cube is on E4,")
  first.reload()
  expect picture(first).starts_with("The cube is on D4,") and count(first) == 1
}

test "the list marks a desk from its first unfolding to its delivery, as another tab plays" {
  (watcher, player) = (open_game(), open_game())
  watcher.click("Desks")
  go_to_desk(player, 2)
  expect marked(watcher).is_empty()
  unfold_over(player, "C3 C4 C5 D4 E4")
  expect marked(watcher) == [2]
  play(player, ["Restart"])
  expect marked(watcher).is_empty()
  play(player, ["Undo"])
  expect marked(watcher) == [2]
  play(player, ["E4"])
  expect marked(watcher).is_empty()
}

test "a tab that only leaves a desk doesn't wipe another's journey there" {
  (idle, busy) = (open_game(), open_game())
  go_to_desk(idle, 12)
  begin_desk_12(busy)
  for desk in [1, 12] { go_to_desk(idle, desk) }
  expect is_at_b3_with_the_crown(idle)
}

test "where nothing more can be saved, a journey lasts until a reload, and no older one returns" {
  tab = open_game()
  go_to_desk(tab, 12)
  unfold_over(tab, "A6 B3 B4 B5 C5")
  tab.set_storage_full(true)
  play(tab, ["B3"])
  for desk in [1, 12] { go_to_desk(tab, desk) }
  expect is_at_b3_with_the_crown(tab) and under_way(tab) == [12]
  tab.reload()
  go_to_desk(tab, 12)
  expect is_at(tab, 12, "B6", 0)
}

test "once there's room again, the next move saves the whole journey" {
  tab = open_game()
  tab.set_storage_full(true)
  go_to_desk(tab, 12)
  unfold_over(tab, "A6 B3 B4 B5 C5")
  tab.set_storage_full(false)
  play(tab, ["B3"])
  for desk in [1, 12] { go_to_desk(tab, desk) }
  expect is_at_b3_with_the_crown(tab)
  tab.reload()
  expect is_at_b3_with_the_crown(tab)
}
