import test_tabs { BrowserTab, css, wait }
import ../helpers {
  click_all, copy_desk, make_blank, my_desks, open_game, picture, play, stamps, verdict,
}
import ../shelf { shelve, short_hop }

with test_tabs

fn shown(tab: BrowserTab) -> List<Text> {
  [tab.value("Title"), picture(tab), stamps(tab), verdict(tab)] + tab.texts(css(".size"))
}

fn offers_draft(tab: BrowserTab) -> Bool {
  tab.click("Desks")
  is_offered = tab.is_visible("Go on with my draft")
  tab.click("Close")
  is_offered
}

test "a reload comes back to the draft as it was, and so can a new tab" {
  set_time_limit(120s)
  tab = copy_desk(6)
  tab.type("Title", "Half done")
  click_all(tab, "Wider Envelope F4 Cube A1 Undo")
  before = shown(tab)
  tab.reload()
  expect shown(tab) == before
  tab.close()
  later = open_game()
  play(later, ["Desks", "Go on with my draft"])
  expect shown(later) == before
}

test "each of two tabs reloads its own draft, and saving one doesn't drop the other" {
  set_time_limit(120s)
  (first, second) = (make_blank(), make_blank())
  click_all(first, "Pin A1")
  click_all(second, "Pin H5")
  for tab in [first, second] { tab.reload() }
  expect picture(first).ends_with("Pins: A1.") and picture(second).ends_with("Pins: H5.")
  wait(1s)
  first.click("Save")
  expect not offers_draft(first) and offers_draft(open_game())
  second.click("Save")
  second.reload()
  expect second.is_visible("Unfold") and not offers_draft(open_game())
}

test "a draft that's left is kept, until its maker agrees to discard it" {
  set_time_limit(120s)
  tab = make_blank()
  click_all(tab, "Pin A1 Leave")
  tab.reload()
  play(tab, ["Unfold", "Desks", "Copy First Post", "Cancel", "Go on with my draft"])
  expect picture(tab).ends_with("Pins: A1.")
  play(tab, ["Desks", "Copy First Post", "Discard"])
  expect tab.value("Title") == "First Post" and tab.is_disabled("Undo") and not offers_draft(tab)
}

test "an edit is still of the same desk after a reload" {
  set_time_limit(120s)
  tab = open_game()
  shelve(tab, "my/1", "Hop", short_hop(), par: 1)
  play(tab, ["Desks", "Edit Hop"])
  tab.type("Title", "Skip")
  tab.reload()
  wait(1s)
  tab.click("Save")
  expect my_desks(tab) == ["Skip: par 1"]
}

test "a damaged draft is dropped" {
  set_time_limit(120s)
  tab = make_blank()
  click_all(tab, "Pin A1")
  good = tab.stored(:session, "draft") else panic("it's kept")
  tab.store(:session, "draft", each("nonsense", good.replace("AAAA", "AAAB")))
  tab.reload()
  expect tab.is_visible("Desk 1 of 12") and not offers_draft(tab)
}

test "where the browser can't save the draft, the page says so" {
  set_time_limit(120s)
  tab = make_blank()
  expect tab.count(css(".fault")) == 0
  tab.set_storage_full(true)
  click_all(tab, "Pin A1")
  expect tab.texts(css(".fault"))
    == ["This browser couldn't save the draft, so a reload may lose it."]
}
