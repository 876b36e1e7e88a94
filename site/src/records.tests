import test_tabs { css }
import ./helpers { first_route, follow_hints, go_to_desk, open_game, play, shelve }
import ./rules/design { Design }
import ./rules/link { Parcel }
import ./shelf

with test_tabs

test "the best result outlasts a worse one and a reload, which opens the next desk" {
  tab = open_game()
  play(tab, first_route + ["Play again", "C4", "Unfold", "C4"] + first_route)
  expect tab.texts(css(".count")) == ["3"]
  tab.reload()
  expect tab.is_visible("Desk 2 of 12")
  tab.click("Desks")
  expect tab.texts(css(".cards small"))[..3] == ["best 2, par 2", "par 1", "par 3"]
  expect tab.texts(css(".total")) == ["3 of 36 stars"]
}

test "stars are three at par, two within two of it, and otherwise one" {
  tab = open_game()
  tab.store(:local, "records", `{"fewest_foldings":{"First Post":4,"Postage Due":4,"Air Mail":4}}`)
  tab.click("Desks")
  expect [1, 2, 3, 11].map(desk => tab.count(css("[data-desk='{desk}'] .earned"))) == [2, 1, 0, 3]
  expect tab.texts(css(".total")) == ["6 of 36 stars"]
}

test "a delivery in another tab is counted, and doesn't disturb the journey in this one" {
  tab = open_game()
  play(tab, ["Unfold"])
  play(open_game(), ["Restart"] + first_route)
  tab.click("Desks")
  expect tab.texts(css(".total")) == ["3 of 36 stars"]
  tab.click(css("[data-desk='1']"))
  expect tab.is_visible("Fold up")
}

test "the game goes on when what's saved is unreadable, and nothing more can be saved" {
  tab = open_game()
  tab.store(:local, "records", "nonsense")
  tab.set_storage_full(true)
  tab.reload()
  play(tab, first_route)
  expect tab.is_visible("Delivered!")
}

test "changing desks in the middle of a motion starts the new one clean" {
  tab = open_game()
  tab.click("Unfold")
  go_to_desk(tab, 12)
  expect tab.count(css(".pieces .paper")) == 3 and tab.count(css(".loose")) == 6
  expect tab.texts(css(".count")) == ["0"] and tab.is_disabled("Undo")
  expect tab.texts(css(".request"))
    == ["orange face", "green face", "yellow face", "violet face", "blue, upright", "red, upright"]
}

test "a kept best that's below the par counts as none, and gives way to the next delivery" {
  tab = open_game()
  tab.store(:local, "records", `{"fewest_foldings":{"First Post":1,"Postage Due":1}}`)
  tab.reload()
  tab.click("Desks")
  expect tab.texts(css(".cards small"))[..2] == ["par 2", "best 1, par 1"]
  expect tab.texts(css(".total")) == ["3 of 36 stars"]
  tab.click("Close")
  expect tab.is_visible("Desk 1 of 12")
  follow_hints(tab, 2)
  tab.click("Desks")
  expect tab.texts(css(".cards small"))[..2] == ["best 2, par 2", "best 1, par 1"]
  expect tab.texts(css(".total")) == ["6 of 36 stars"]
}

test "on every desk, a kept best is shown and earns stars just if it's at least the par" {
  set_time_limit(120s)
  over_par = each(-100, -2, -1, 0, 1)
  tab = open_game()
  shelve(tab, "my/1", "Blank", Design.blank(), par: 2)
  parcel = Parcel { title: "Blank", design: Design.blank() }
  desks = levels + [shelf.Entry { id: "my/1", parcel, par: 2 }.level()]
  fewest_foldings = Map.of(desks, desk => (desk.key(), desk.par + over_par))
  tab.store(:local, "records", json.encode(Records { fewest_foldings }))
  tab.click("Desks")
  expect tab.texts(css(".cards small")) == desks.map(desk => {
    if over_par < 0 { "par {desk.par}" } else { "best {desk.par + over_par}, par {desk.par}" }
  })

  expect tab.count(css(".earned")) == desks.size * if over_par < 0 { 0 } else { 3 - over_par }
}
