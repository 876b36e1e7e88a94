// What an earlier version of the game kept, and the link that it gave. Players still have such
// texts, so these mustn't be brought up to date.
import test_tabs { css }
import ./helpers {
  copy_link, follow_link, go_on, go_to_desk, my_desks, open_game, picture, play, slip,
  title_and_pins, verdict,
}

with test_tabs

const hop_link = "/#desk=CAUAAAAAAAAAAAAAAAAAAAAAAAAAAAABAAAAAAAAAAAAAAAAAAIAAAAAAAAAAAAAAAAAAAAAAAAAAAAAAAAAAAAAAAAAAAAASG9w.c4c761d1"
const hop_id = "my/01803891613000-6710f3b8-e556-41bf-a378-bdfb1a4e904f"
const hop_desk = "AAAAAQgFAAAAAAAAAAAAAAAAAAAAAAAAAAAAAQAAAAAAAAAAAAAAAAACAAAAAAAAAAAAAAAAAAAAAAAAAAAAAAAAAAAAAAAAAAAAAEhvcA.3a3a4878"
const hop_design = "CAUAAAAAAAAAAAAAAAAAAAAAAAAAAAABAAAAAAAAAAAAAAAAAAIAAAAAAAAAAAAAAAAAAAAAAAAAAAAAAAAAAAAAAAAAAAAA.b0e69b3d"
const pinned_design = "CAUDAAAAAAAAAAAAAAAAAAAAAAAAAAABAAAAAAAAAAAAAAAAAAIAAAAAAAAAAAAAAAAAAAAAAAAAAAAAAAAAAAAAAAAAAAAA.5b4cd380"

// Postage Due and Hop have been delivered. Hop is halfway again, and an edit of it has been tried.
const kept: List<(Text, Text)> = [
  ("desk", hop_id),
  (hop_id, hop_desk),
  ("records", `{"fewest_foldings":{"Postage Due":1,"` + "{hop_id}/{hop_design}" + `":1}}`),
  (
    "journey/Postage Due",
    `{"steps":[{"unfold":{"net":"cross","offsets":[{"x":0,"y":0},{"x":1,"y":-1},{"x":1,"y":0},`
      + `{"x":1,"y":1},{"x":2,"y":0},{"x":3,"y":0}]}},{"close":{"x":4,"y":3}}]}`,
  ),
  (
    "journey/{hop_id}/{hop_design}",
    `{"steps":[{"unfold":{"net":"bolt","offsets":[{"x":0,"y":0},{"x":1,"y":0},{"x":2,"y":0},`
      + `{"x":2,"y":1},{"x":3,"y":1},{"x":4,"y":1}]}},{"close":{"x":4,"y":3}}]}`,
  ),
  (
    "draft",
    `{"title":"Hop","layout":"<design>","id":"<id>","is_changed":true,"bests":{"<design>":1},`
        .replace("<design>", pinned_design)
        .replace("<id>", hop_id)
      + `"changes":{"6dbb1497-23bb-478b-9856-a17570689216":2},"is_borrowed":false}`,
  ),
  ("draft/finished", `{"changes":{"8074a2e2-2cb5-4ed6-bd34-e9f9c8d61e20":4}}`),
]

test "the desks, journeys, bests, draft and link of an earlier version all still work" {
  set_time_limit(120s)
  earlier = open_game()
  for (key, text) in kept { earlier.store(:local, key, text) }
  earlier.close()
  tab = open_game()
  expect slip(tab) == ["My desks", "Hop", "1", "par 1"]
  expect picture(tab) == "The cube is on E4, and the envelope on F4."
  tab.click("Desks")
  expect tab.texts(css(".total")) == ["3 of 36 stars"]
  tab.click("Close")
  expect my_desks(tab) == ["Hop: best 1, par 1, Under way"]
  go_to_desk(tab, 1)
  follow_link(tab, hop_link)
  expect slip(tab) == ["My desks", "Hop", "1", "par 1"] and copy_link(tab) == hop_link
  expect my_desks(tab) == ["Hop: best 1, par 1, Under way"]
  go_on(tab)
  expect title_and_pins(tab) == ("Hop", "A1.") and verdict(tab) == "The par is 1. Your best is 1."
  play(tab, ["Save", "Save anyway"])
  expect my_desks(tab) == ["Hop: best 1, par 1"]
}
