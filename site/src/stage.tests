import math { pi }
import test_tabs { BrowserTab, css, wait }
import ./helpers { browse_to, go_to_desk, open_game, play, square }
import ./rules/grid { Heading }

with test_tabs

fn transform_of(tab: BrowserTab, selector: Str) -> List<F64> {
  text = tab.attribute(css(selector), "transform") else panic("it has no transform")
  text.replace("(", " ").replace(")", "").words().list().filter_map(word => word.to_float())
}

// The way along the mat that the top of the stamp in this element points, as it's drawn.
fn stamp_heading(tab: BrowserTab, holder: Str) -> Heading? {
  matrix = transform_of(tab, holder)
  turn = transform_of(tab, "{holder} .stamp")[0] * pi / 180.0
  mat = transform_of(tab, square("A1"))
  top = [0, 1].map(i => matrix[i] * turn.sin() - matrix[i + 2] * turn.cos())
  Heading.all.first_where(heading => {
    [0, 1].all(
      i => (mat[i] * F64(heading.dx) + mat[i + 2] * F64(heading.dy) - top[i]).abs() < 0.001
    )
  })
}

test "a loose stamp is drawn pointing the way that its desk says" {
  tab = open_game()
  go_to_desk(tab, 6)
  expect stamp_heading(tab, ".loose") == :west
}

test "a stamp is drawn where the fold carries it" {
  tab = open_game()
  go_to_desk(tab, 2)
  expect stamp_heading(tab, ".loose") == :north
  play(tab, ["E4"])
  browse_to(tab, "yellow D5, blue C4, violet C3")
  play(tab, ["Unfold", "D5"])

  // The three creases on the way to D5 turn it up, then east, then not at all.
  expect stamp_heading(tab, ".pieces .paper.face-violet") == :east
}

test "the square that's kept stays put while the others close around it" {
  tab = open_game()
  play(tab, ["F3", "Unfold"])
  spot = transform_of(tab, square("F3"))
  tab.click("Fold up")
  always(() => transform_of(tab, ".pieces .face-yellow") == spot, () => wait(800ms))
}
