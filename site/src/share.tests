import test_tabs { css, wait }
import ./helpers {
  copy_link, follow_link, my_desks, open_game, open_mine, picture, play, shelve, short_desk,
}

with test_tabs

test "a desk's link opens it in another browser, with the same title and par" {
  (tab, friend) = (open_game(), open_game(browser: "friend"))
  shelve(tab, "my/1", "Zoë's <b>post</b> & #1 100%", short_desk(), par: 1)
  open_mine(tab, 1)
  follow_link(friend, copy_link(tab))
  expect friend.texts(css(".slip h2, .par")) == ["Zoë's <b>post</b> & #1 100%", "par 1"]
  expect picture(friend) == "The cube is on B3, and the envelope on F4."
  expect my_desks(friend) == my_desks(tab)
}

test "the list shows the whole link that it copies, and is still there afterward" {
  tab = open_game()
  shelve(tab, "my/1", "Hop", short_desk(), par: 1)
  play(tab, ["Desks", "Share Hop", "Copy link"])
  expect tab.copied() == tab.value("Link") and tab.value("Link").starts_with("http")
  expect tab.is_visible("Copied.")
  tab.press("escape")
  expect tab.count(css("dialog.share")) == 0 and tab.is_focused("Share Hop")
}
