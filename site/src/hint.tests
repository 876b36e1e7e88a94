import test_tabs { BrowserTab, css, wait }
import ./helpers {
  browse_to, choice, fold_over, follow_hints, go_to_desk, open_game, planned, play, remark,
}
import ./rules/diary
import ./rules/model { fewest_foldings, random_desk }
import ./rules/route { Route, route_on }

with test_tabs

test "following the hints delivers each desk in par" {
  set_time_limit(240s)
  number = each(1..=12)
  par = [2, 1, 3, 3, 2, 2, 3, 3, 3, 4, 4, 4][number - 1]
  tab = open_game()
  tab.set_frame_rate(4)
  go_to_desk(tab, number)
  follow_hints(tab, par)
  expect tab.count(css(".earned")) == 3 and tab.texts(css(".count")) == ["{par}"]
  expect tab.is_focused(if number == 12 { "See all desks" } else { "Next desk" })
}

test "on open paper a hint names the square, and it goes once the player chooses another" {
  tab = open_game()
  go_to_desk(tab, 2)
  play(tab, ["Hint", "Unfold", "Next choice", "Hint"])
  expect remark(tab) == "Close around E4." and choice(tab) == "Keep orange on E4"
  play(tab, ["Next choice"])
  expect remark(tab) == "Now choose the square that stays put."
}

test "on open paper a hint counts the foldings that are still to come" {
  tab = open_game()
  go_to_desk(tab, 3)
  for left in ["2 foldings", "1 folding"] {
    play(tab, ["Hint", "Unfold", "Next choice", "Hint"])
    kept = choice(tab).cut_last(' ').1 else panic("the choice names its square")
    expect remark(tab) == "Close around {kept}. Then it's {left} to the envelope."
    play(tab, ["Fold up"])
  }

  follow_hints(tab, 1)
  expect tab.is_visible("Delivered!") and tab.texts(css(".count")) == ["3"]
}

test "a hint that's still being looked for is dropped when the desk changes" {
  tab = open_game()
  go_to_desk(tab, 12)
  tab.click("Hint")
  expect remark(tab) == "Looking for a way…"
  go_to_desk(tab, 1)
  before = choice(tab)
  wait(3s)
  expect choice(tab) == before and not remark(tab).contains("way")
}

test "a hint finds that a stamp has been walled in, and finds a way again after Undo" {
  set_time_limit(240s)
  tab = open_game()
  tab.set_frame_rate(4)
  go_to_desk(tab, 10)
  fold_over(tab, "A5 B4 B6 C5 D5", "D5")
  fold_over(tab, "E5 F5 F6 G6 H6", "H6")
  fold_over(tab, "F5 G5 H4 H5 I5", "H5")
  before = planned(tab)
  play(tab, ["Hint"])
  expect remark(tab) == "It can't be delivered from here. Try Undo."
  expect tab.count(css(".trouble")) == 1 and planned(tab) == before
  play(tab, ["Undo", "Undo", "Hint"])
  expect remark(tab) == "Try this, and keep F5. It's 4 foldings to the envelope."
  expect tab.count(css(".trouble")) == 0
}

fn open_after_a_poor_start() -> BrowserTab {
  tab = open_game()
  tab.set_frame_rate(4)
  go_to_desk(tab, 12)
  fold_over(tab, "A6 B3 B4 B5 C5", "B3")
  fold_over(tab, "A3 B4 C2 C3 D3", "D3")
  tab
}

test "five foldings deliver the cube after a poor start on the last desk" {
  set_time_limit(120s)
  tab = open_after_a_poor_start()
  fold_over(tab, "A2 A3 B3 B4 C3", "B3")
  fold_over(tab, "A3 B4 B5 B6 C4", "B4")
  fold_over(tab, "B3 C1 C2 C3 D3", "D3")
  fold_over(tab, "E3 F3 G2 G3 G4", "G3")
  fold_over(tab, "H3 I3 I4 J2 J3", "J3")
  expect tab.is_visible("Delivered!")
}

test "after a poor start on the last desk, the hints count down from five foldings" {
  set_time_limit(120s)
  tab = open_after_a_poor_start()
  follow_hints(tab, 5)
  expect tab.is_visible("Delivered!") and tab.texts(css(".count")) == ["7"]
}

// A great many ways from here look as short as any on the chart, and then jam an eraser.
fn hardest_known() -> Route {
  foldings = [
    ("A5 B4 B5 B7 C5", "B5"), ("B3 B4 C1 C2 C3", "C3"), ("C2 D3 E3 E4 F3", "C2"),
    ("C3 D3 E3 E4 F4", "F4"), ("G4 H4 I3 I4 I5", "I4"), ("H3 I3 I5 I6 J3", "H3"),
    ("E4 E5 F4 G4 H4", "E5"), ("F5 F6 F7 G6 H6", "H6"),
  ]
  route_on(12, foldings.flat_map(((squares, kept)) => [squares, kept])) else panic("it's allowed")
}

test "the hardest position that's known gets its hint within 100 batches" {
  set_time_limit(240s)
  tab = open_game()
  tab.store(:local, "journey/Round the World", diary.written(hardest_known()))
  go_to_desk(tab, 12)
  tab.click("Hint")
  wait(100ms)  // Here only the pause after a batch takes time. A real one is about 30 ms.
  expect remark(tab).ends_with("It's 6 foldings to the envelope.")
}

// No known position takes the page to its limit, so the search is stopped by hand.
test "a hint that gives up says only what it has ruled out" {
  set_time_limit(240s)
  var search = Search(hardest_known().end), said = List<Remark>()
  while search.verdict is none {
    if not said.has(describe(search)) { said.push(describe(search)) }
    search.advance()
  }

  expect said == [0, 5, 6].map(least => {
    warning("The hint gave up. Any way from here takes at least {least} foldings. Try Undo.")
  })
}

test "once a stamp is spoiled, a hint proposes nothing, and the page goes on saying why" {
  tab = open_game()
  go_to_desk(tab, 2)
  play(tab, ["C3", "Stairs"])
  browse_to(tab, "blue C3")
  for move in ["Unfold", "Fold up"] {
    play(tab, [move])
    before = choice(tab)
    play(tab, ["Hint"])
    expect remark(tab) == "The tulip is stuck on the blue face. Undo to peel it off."
    expect choice(tab) == before
  }
}

test "a hint is given when it's asked for just after Undo has cut another short" {
  tab = open_game()
  go_to_desk(tab, 9)
  play(tab, ["Unfold"])
  tab.press("h")
  expect remark(tab) == "Looking for a way…"
  tab.press("z")
  tab.press("h")
  wait(3s)
  expect remark(tab) == "Try this, and keep C1. It's 3 foldings to the envelope."
}

test "the latest hint is answered, whatever the player did while an earlier one was sought" {
  set_time_limit(240s)
  button = each("Undo", "Restart", "Fold up", "Next choice", "Hint", "Desks")
  answers = [true, false].map(was_asked_before => {
    tab = open_game(browser: "{was_asked_before}")
    tab.set_frame_rate(4)
    go_to_desk(tab, 9)
    play(tab, ["Unfold"])
    if was_asked_before {
      tab.press("h")
      expect remark(tab) == "Looking for a way…"
    }

    if button == "Desks" { go_to_desk(tab, 3) } else { tab.click(button) }
    tab.press("h")
    wait(3s)
    (remark(tab), choice(tab), planned(tab))
  })

  expect answers[0] == answers[1]
  expect answers[0].0.starts_with("Try this") or answers[0].0.starts_with("Close around")
}

test "asking over and over doesn't keep a hint from coming" {
  set_time_limit(120s)
  tab = open_game()
  go_to_desk(tab, 11)
  for _ in 0..100 {
    tab.press("h")
    wait(1ms)
    if remark(tab) != "Looking for a way…" { break }
  }

  expect remark(tab) == "Try this, and keep C2. It's 4 foldings to the envelope."
}

fn foldings_named(search: Search) -> Int? {
  describe(search).text.words().list().filter_map(word => word.to_int()).first()
}

test "wherever a search is stopped, the plain game bears out what the hint would say" (seed: u32) {
  set_time_limit(240s)
  desk = random_desk(seed, width: 5, height: 4, pins: 3, erasers: 1, stamps: 1)
  fewest = fewest_foldings(desk)
  var search = Search(Journey(desk))
  while search.verdict is none {
    expect foldings_named(search) is some(least) and least <= (fewest else least)
    search.advance()
  }

  expect foldings_named(search) == fewest
  expect (describe(search).text == "It can't be delivered from here. Try Undo.") == (fewest is none)
}
