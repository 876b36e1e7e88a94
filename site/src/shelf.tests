import test_tabs { BrowserTab, css }
import ./helpers {
  count, fold_over, go_the_short_way, go_to_desk, mine, my_desks, open_game, open_mine, play,
  shelve, short_desk, short_flaps, unfold_over,
}
import ./rules/design { Design, cell_named }

with test_tabs

test "one of My desks has its own journey and best result, though it's named like one of the twelve" {
  tab = open_game()
  expect my_desks(tab).is_empty()
  go_to_desk(tab, 10)
  fold_over(tab, "A5 B4 B6 C5 D5", "D5")
  for id in ["my/1", "my/2"] { shelve(tab, id, "Dead Letter Office", short_desk(), par: 1) }
  open_mine(tab, 1)
  expect count(tab) == 0
  unfold_over(tab, short_flaps)
  tab.reload()
  expect tab.texts(css(".slip hgroup p, .count, .move")) == ["My desks", "1", "Fold up"]
  expect my_desks(tab) == ["Dead Letter Office: par 1, Under way", "Dead Letter Office: par 1"]
  play(tab, ["F4"])
  expect tab.count(css(".earned")) == 3 and tab.is_focused("See all desks")
  expect my_desks(tab) == ["Dead Letter Office: best 1, par 1", "Dead Letter Office: par 1"]
  tab.click("Desks")
  expect tab.texts(css(".total, [data-desk='10'] small")) == ["0 of 36 stars", "par 4"]
  tab.click(css("[data-desk='10']"))
  expect count(tab) == 1
}

test "a tab that's still playing a replaced design leaves nothing on the new one" {
  tab = open_game()
  shelve(tab, "my/1", "Hop", short_desk(), par: 1)
  open_mine(tab, 1)
  shelve(tab, "my/1", "Hop", Design.blank(), par: 2)
  unfold_over(tab, short_flaps)
  expect my_desks(tab) == ["Hop: par 2"]
  play(tab, ["F4"])
  expect tab.is_visible("Delivered!") and my_desks(tab) == ["Hop: par 2"]
}

test "a damaged desk is left out, even if only its par is wrong, and the others are unharmed" {
  tab = open_game()
  for id in ["my/1", "my/2", "my/3"] { shelve(tab, id, "Desk {id}", Design.blank(), par: 2) }
  open_mine(tab, 2)
  good = tab.stored(:local, "my/2") else panic("it was stored")
  expect good.starts_with("AAAAAg")
  tab.store(:local, "my/2", each("", "nonsense", good.replace("AAAAAg", "AAAAAw")))
  tab.reload()
  expect tab.is_visible("Desk 1 of 12")
    and my_desks(tab) == ["Desk my/1: par 2", "Desk my/3: par 2"]
}

test "a desk is deleted once that's confirmed, along with its journey and its best result" {
  tab = open_game()
  for id in ["my/1", "my/2"] { shelve(tab, id, "Hop", short_desk(), par: 1) }
  open_mine(tab, 1)
  go_the_short_way(tab)
  play(tab, ["Play again", "Unfold", "Desks", mine(1, "[aria-label='Delete Hop']"), "Cancel"])
  expect tab.count(css(".mine li")) == 2
  play(tab, [mine(1, "[aria-label='Delete Hop']"), css(".confirm .danger"), "Close"])
  expect tab.is_visible("Desk 1 of 12") and my_desks(tab) == ["Hop: par 1"]
  tab.reload()
  expect my_desks(tab) == ["Hop: par 1"]
  expect tab.stored_keys(:local).filter(key => key.contains("my/")) == ["my/2"]
  expect tab.stored(:local, "records") == `{"fewest_foldings":{}}`
}
