import test_tabs { BrowserTab, css }
import ./helpers { go_to_desk, open_game, play, square }

with test_tabs

test "a refusal is explained while a hint is being looked for" {
  tab = open_game()
  go_to_desk(tab, 12)
  tab.click("Hint")
  tab.click(css(square("C6")))
  tab.click("Unfold")
  expect helpers.remark(tab) == "A flap would cover the pin on C6. Looking for a way…"
  expect tab.count(css(".trouble")) == 1
}

fn spoil_a_stamp(tab: BrowserTab) {
  play(tab, ["D3"])
  while tab.count(css(".verdict.wrong")) == 0 { tab.click("Next choice") }
  play(tab, ["Unfold", "Fold up"])
}

test "the status line warns of just what the mat does, whatever else it has to say" {
  set_time_limit(240s)
  news = each("", "Undo to peel it off.", "Looking for a way…")
  tab = open_game()
  go_to_desk(tab, 8)
  if news.starts_with("Undo") { spoil_a_stamp(tab) }
  if news.starts_with("Looking") { tab.click("Hint") }
  var seen = Set<(Bool, Bool)>()
  for name in ["D3", "D5"] {
    tab.click(css(square(name)))
    for key in "s s s s s s t t t f t t t".words() {
      tab.press(key)
      is_refused = tab.count(css(".refused")) > 0
      would_spoil = tab.count(css(".verdict.wrong")) > 0
      line = helpers.remark(tab)
      expect line.starts_with("A flap would") == is_refused
      expect line.starts_with("It fits, but") == would_spoil
      expect line.ends_with(news)
      if is_refused or would_spoil { expect tab.count(css(".trouble")) == 1 }
      seen.add((is_refused, would_spoil))
    }
  }

  // It has met a refusal, a spoiling and a harmless plan.
  expect seen.size == 3
}
