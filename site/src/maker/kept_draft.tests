import test_tabs { BrowserTab, css, wait }
import ../helpers {
  click_all, copy_desk, go_on, make_blank, my_desks, offers_draft, open_game, picture, play, shelve,
  short_desk, stamps, title_and_pins, verdict,
}

with test_tabs

fn shown(tab: BrowserTab) -> List<Text> {
  [tab.value("Title"), picture(tab), stamps(tab), verdict(tab)] + tab.texts(css(".size"))
}

test "a reload comes back to the draft as it was, and so can a new tab" {
  set_time_limit(120s)
  tab = copy_desk(6)
  tab.type("Title", "Half done")
  click_all(tab, "Wider Envelope F4 Cube A1 Undo")
  before = shown(tab)
  tab.reload()
  expect shown(tab) == before
  tab.close()
  later = open_game()
  go_on(later)
  expect shown(later) == before
}

test "each of two tabs reloads its own draft, and saving one doesn't drop the other" {
  set_time_limit(120s)
  (first, second) = (make_blank(), make_blank())
  click_all(first, "Pin A1")
  click_all(second, "Pin H5")
  for tab in [first, second] { tab.reload() }
  expect picture(first).ends_with("Pins: A1.") and picture(second).ends_with("Pins: H5.")
  wait(1s)
  first.click("Save")
  go_on(first)
  expect picture(first).ends_with("Pins: H5.") and offers_draft(open_game())
  second.click("Save")
  second.reload()
  expect second.is_visible("Unfold") and not offers_draft(open_game()) and not offers_draft(first)
}

test "a draft that's left is kept, until its maker agrees to discard it" {
  set_time_limit(120s)
  tab = make_blank()
  click_all(tab, "Pin A1 Leave")
  tab.reload()
  play(tab, ["Unfold", "Desks", "Copy First Post", "Cancel", "Go on with my draft"])
  expect picture(tab).ends_with("Pins: A1.")
  play(tab, ["Desks", "Copy First Post", "Discard"])
  expect tab.value("Title") == "First Post" and tab.is_disabled("Undo") and not offers_draft(tab)
}

test "an edit is still of the same desk after a reload" {
  set_time_limit(120s)
  tab = open_game()
  shelve(tab, "my/1", "Hop", short_desk(), par: 1)
  play(tab, ["Desks", "Edit Hop"])
  tab.type("Title", "Skip")
  tab.reload()
  wait(1s)
  tab.click("Save")
  expect my_desks(tab) == ["Skip: par 1"]
}

test "a damaged draft is dropped" {
  set_time_limit(120s)
  tab = make_blank()
  click_all(tab, "Pin A1")
  good = tab.stored(:session, "draft") else panic("it's kept")
  damaged = each("nonsense", good.replace("AAAA", "AAAB"))
  tab.store(:session, "draft", damaged)
  tab.reload()
  expect tab.is_visible("Desk 1 of 12") and offers_draft(tab)  // The browser's copy is still good.
  tab.store(:local, "draft", damaged)
  tab.reload()
  expect tab.is_visible("Desk 1 of 12") and not offers_draft(tab)
}

test "where the browser can't save the draft, the page says so" {
  set_time_limit(120s)
  tab = make_blank()
  expect tab.count(css(".fault")) == 0
  tab.set_storage_full(true)
  click_all(tab, "Pin A1")
  expect tab.texts(css(".fault"))
    == ["This browser couldn't save the draft, so a reload may lose it."]
}

test "with storage full, a reload brings back the draft as it was kept, but never a discarded one" {
  set_time_limit(120s)
  tab = make_blank()
  click_all(tab, "Pin A1")
  tab.set_storage_full(true)
  click_all(tab, "A2")
  tab.reload()
  expect title_and_pins(tab) == ("My desk", "A1.")
  play(tab, ["Desks", "Copy First Post", "Discard"])
  tab.reload()
  expect tab.is_visible("Desk 1 of 12") and not offers_draft(tab)
}

test "a draft that was kept before there were trials opens, and is gone once it's discarded" {
  set_time_limit(120s)
  tab = open_game()
  design = link.written_design(short_desk())
  for area in [test_tabs.TabStorageArea.local, :session] {
    tab.store(
      area,
      "draft",
      `{"title":"Old","layout":"` + design + `","id":null,"is_changed":true}`,
    )
  }

  tab.store(:session, "making", "yes")
  tab.reload()
  expect verdict(tab) == "The par is 1." and tab.value("Title") == "Old"
  play(tab, ["Desks", "Make a desk", "Discard"])
  expect not offers_draft(open_game())
}

test "an older tab goes on with the later work, and so do a reload and a new tab" {
  set_time_limit(120s)
  first = make_blank()
  click_all(first, "Pin A1")
  older = open_game()
  click_all(first, "A2 A3")
  first.type("Title", "Keep me")
  click_all(first, "Leave")
  first.close()
  go_on(older)
  expect title_and_pins(older) == ("Keep me", "A1, A2 and A3.")
  older.reload()
  expect title_and_pins(older) == ("Keep me", "A1, A2 and A3.")
  later = open_game()
  go_on(later)
  expect title_and_pins(later) == ("Keep me", "A1, A2 and A3.")
}

test "a tab with no work of its own offers the kept draft, and asks before replacing it" {
  set_time_limit(120s)
  (first, second) = (open_game(), open_game())
  play(first, ["Desks", "Make a desk"])
  click_all(first, "Pin A1 A2 A3")
  first.type("Title", "Keep me")
  click_all(first, "Leave")
  first.close()
  expect offers_draft(second)
  play(second, ["Desks", "Make a desk"])
  expect second.has_text(css(".confirm"), "The changes to “Keep me” haven't been saved.")
  play(second, ["Cancel", "Go on with my draft"])
  expect title_and_pins(second) == ("Keep me", "A1, A2 and A3.")
}

test "a draft from before changes were counted is carried further like any other" {
  set_time_limit(120s)
  older = open_game()
  text = `{"title":"Old","layout":"`
    + link.written_design(short_desk())
    + `","id":null,"is_changed":true}`
  for area in [test_tabs.TabStorageArea.local, :session] { older.store(area, "draft", text) }
  older.reload()
  newer = open_game()
  go_on(newer)
  click_all(newer, "Pin A1")
  go_on(older)
  expect title_and_pins(older) == ("Old", "A1.")
}

test "an open list follows another tab's draft, and asks again if it changes during the question" {
  set_time_limit(120s)
  (watcher, maker) = (open_game(), make_blank())
  watcher.click("Desks")
  expect not watcher.is_visible("Go on with my draft")
  click_all(maker, "Pin A1")
  expect watcher.is_visible("Go on with my draft")
  play(watcher, ["Make a desk"])
  maker.type("Title", "Keep me")
  play(watcher, ["Discard"])
  expect watcher.has_text(css(".confirm"), "The changes to “Keep me” haven't been saved.")
  play(watcher, ["Cancel", "Go on with my draft"])
  expect title_and_pins(watcher) == ("Keep me", "A1.")
}

test "a draft that's discarded in another tab is still its maker's, and a change keeps it again" {
  set_time_limit(120s)
  maker = make_blank()
  click_all(maker, "Pin A1 Leave")
  play(open_game(), ["Desks", "Make a desk", "Discard"])
  watcher = open_game()
  expect not offers_draft(watcher)
  go_on(maker)
  expect title_and_pins(maker) == ("My desk", "A1.") and not offers_draft(watcher)
  click_all(maker, "Pin A2")
  go_on(watcher)
  expect title_and_pins(watcher) == ("My desk", "A1 and A2.")
}
