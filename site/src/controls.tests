import test_tabs { css }
import ./helpers { go_to_desk, open_game, square }

with test_tabs

test "a refusal is explained while a hint is being looked for" {
  tab = open_game()
  go_to_desk(tab, 12)
  tab.click("Hint")
  tab.click(css(square("C6")))
  tab.click("Unfold")
  expect helpers.remark(tab) == "A flap would cover the pin on C6. Looking for a way…"
  expect tab.count(css(".trouble")) == 1
}
