import test_tabs { BrowserTab, css, open_blank_tab, wait }
import ./helpers {
  count, everything_stored, fold_over, follow_link, go_the_short_way, go_to_desk, my_desks,
  open_game, picture, play, short_desk, short_flaps, unfold_over,
}
import ./rules/design { Design, design_from }
import ./rules/link { forged }

with test_tabs

const odd_title = "Zoë's <b>post</b> & #1 100%"

fn address_of(title: link.Title, design: Design) -> Text {
  "/#desk={link.written(Parcel { title, design })}"
}

fn postage_due(stamp: Str) -> Design {
  design_from(". . . . . *\n. . . . . .\n. . {stamp} . . .\n. C . . E .\n. * . . . .")
}

test "a link starts its desk and adds it once, and one that's cut short changes nothing" {
  address = address_of(odd_title, postage_due("V>"))
  open_game().close()
  tab = open_blank_tab()
  follow_link(tab, address)
  expect tab.texts(css(".slip h2, .par")) == [odd_title, "par 1"] and tab.address() == "/"
  fold_over(tab, "C3 C4 C5 D4 E4", "E4")
  expect tab.count(css(".earned")) == 3
  tab.click("Desks")
  expect tab.texts(css(".total")) == ["0 of 36 stars"]
  follow_link(tab, address)
  expect count(tab) == 0 and tab.count(css("dialog")) == 0
  expect my_desks(tab) == ["{odd_title}: best 1, par 1"]
  follow_link(tab, address.first_bytes(address.size - 1))
  expect tab.has_text(css("dialog"), "This link is damaged.")
  tab.click("Close")
  expect my_desks(tab) == ["{odd_title}: best 1, par 1"] and tab.address() == "/"
}

test "a link opens the desk with its title and design where it was left, and no other" {
  tab = open_game()
  follow_link(tab, address_of("Hop", short_desk()))
  unfold_over(tab, short_flaps)
  for (title, design) in [("Skip", short_desk()), ("Hop", Design.blank())] {
    follow_link(tab, address_of(title, design))
    expect count(tab) == 0
  }

  follow_link(tab, address_of("Hop", short_desk()))
  expect count(tab) == 1 and tab.is_visible("Fold up")
  expect my_desks(tab) == ["Hop: par 1, Under way", "Skip: par 1", "Hop: par 2"]
}

test "a link that's refused says why, and changes nothing" {
  (address, reason) = each(
    ("/#des", "This link is damaged. It may have been cut short, so ask for it again."),
    (
      "/#desk={forged(short_desk(), "x", [(2, 1)])}",
      "This link's desk breaks the rules. A desk has just one cube.",
    ),
    (
      "/#desk={forged(short_desk(), "")}",
      "This link's desk breaks the rules. A title has 1 to 40 characters.",
    ),
    (
      address_of("Crooked", postage_due("V^")),
      "This link's desk has no par, since it can't be delivered.",
    ),
  )
  tab = open_game()
  go_to_desk(tab, 10)
  fold_over(tab, "A5 B4 B6 C5 D5", "D5")
  before = (picture(tab), everything_stored(tab))
  follow_link(tab, address)
  expect tab.texts(css("dialog p")) == ["{reason} Nothing has been changed."]
  tab.click("Close")
  expect (picture(tab), everything_stored(tab)) == before
}

test "a link that's canceled, or overtaken by another, adds nothing" {
  tab = open_game()
  tab.visit(address_of("Canceled", short_desk()))
  expect tab.texts(css("dialog p")) == ["Working out the par of “Canceled”…"]
  tab.click("Cancel")
  wait(1s)
  tab.visit(address_of("Overtaken", short_desk()))
  follow_link(tab, address_of("Latest", Design.blank()))
  expect my_desks(tab) == ["Latest: par 2"]
}

test "tabs that open links at the same time keep every desk, and each just once" {
  tabs = [open_game(), open_game(), open_game()]
  for index, title in ["Same", "Same", "Other"] {
    tabs[index].visit(address_of(title, short_desk()))
  }

  wait(1s)
  for tab in tabs {
    expect my_desks(tab).sorted() == ["Other: par 1", "Same: par 1"]
  }
}

test "where the browser can't save, the page says so, and the desk can still be played" {
  tab = open_game()
  tab.set_storage_full(true)
  follow_link(tab, address_of("Hop", short_desk()))
  expect tab.has_text(css(".slip"), "This browser couldn't save this desk")
  go_the_short_way(tab)
  expect tab.is_visible("Delivered!")
  expect my_desks(tab) == ["Hop: best 1, par 1, Couldn't be saved"]
}

test "after a query with a backslash, a link still opens or is refused, and leaves the address" {
  page = `/?a=b\c|d`
  address = address_of("Hop", short_desk()).replace("/#", "{page}#")
  open_game().close()
  tab = open_blank_tab()
  follow_link(tab, address)
  expect tab.count(css("dialog")) == 0 and tab.address() == page
  go_the_short_way(tab)
  expect tab.is_visible("Delivered!")
  play(tab, ["Desks", "Delete Hop", css(".confirm .danger")])
  tab.reload()
  wait(1s)
  expect my_desks(tab).is_empty()
  follow_link(tab, address.first_bytes(address.size - 5))
  expect tab.has_text(css("dialog"), "This link is damaged.")
  tab.click("Close")
  expect tab.count(css("dialog")) == 0 and tab.address() == page
  tab.reload()
  wait(1s)
  expect tab.count(css("dialog")) == 0
}
