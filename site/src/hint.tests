import test_tabs { css, wait }
import ./helpers { choice, go_to_desk, open_game, play, remark }

with test_tabs

test "following the hints delivers each desk in par" {
  set_time_limit(240s)
  number = each(1..=12)
  par = [2, 1, 3, 3, 2, 2, 3, 3, 3, 4, 4, 4][number - 1]
  tab = open_game()
  tab.set_frame_rate(4)
  go_to_desk(tab, number)
  for done in 0..par {
    play(tab, ["Hint"])
    left = (par - done).with_noun("folding", "foldings")
    kept = choice(tab).cut_last(' ').1 else panic("the choice names its aim")
    expect remark(tab) == "Try this, and keep {kept}. It's {left} to the envelope."
    play(tab, ["Unfold", "Fold up"])
  }

  expect tab.count(css(".earned")) == 3 and tab.texts(css(".count")) == ["{par}"]
  expect tab.is_focused(if number == 12 { "See all desks" } else { "Next desk" })
}

test "on open paper a hint names the square, and it goes once the player chooses another" {
  tab = open_game()
  go_to_desk(tab, 2)
  play(tab, ["Hint", "Unfold", "Next choice", "Hint"])
  expect remark(tab) == "Close around E4." and choice(tab) == "Keep orange on E4"
  play(tab, ["Next choice"])
  expect remark(tab) == "Now choose the square that stays put."
}

test "a hint that's still being looked for is dropped when the desk changes" {
  tab = open_game()
  go_to_desk(tab, 12)
  tab.click("Hint")
  expect remark(tab) == "Looking for a way…"
  go_to_desk(tab, 1)
  before = choice(tab)
  wait(3s)
  expect choice(tab) == before and not remark(tab).contains("way")
}
