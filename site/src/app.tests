import test_tabs { css, open_tab }
import ./helpers { choice, planned, play, remark }

with test_tabs

test "a desk is drawn with all that's on it, and the eleven shapes" {
  tab = open_tab("/")
  expect tab.count(css(".pin")) == 4 and tab.count(css(".eraser")) == 1
  expect tab.count(css(".pieces .paper")) == 3 and tab.count(css(".tray button")) == 11
  expect tab.attribute(css(".envelope"), "data-cell") == "H4"
}

test "the cube opens over the square that's aimed at, and closes around it" {
  tab = open_tab("/")
  play(tab, ["E4", "Cross", "Unfold"])
  expect tab.count(css(".pieces .paper")) == 6 and tab.is_disabled("Cross")
  expect choice(tab) == "Keep orange on E4"
  play(tab, ["E4"])

  // Three quarter turns to the east leave blue on top, and green to the east.
  for face in ["blue", "yellow", "green"] {
    expect tab.count(css(".pieces .paper.face-{face}")) == 1
  }
}

test "it won't close around the square that it opened from, or one that it doesn't cover" {
  tab = open_tab("/")
  play(tab, ["Unfold", "H1", "B4", "Fold up"])
  expect remark(tab) == "It has to close around a different face."
  expect tab.count(css(".pieces .paper")) == 6
}

test "an unfolding over a pin is refused" {
  tab = open_tab("/")
  play(tab, ["C5", "Unfold"])
  expect remark(tab) == "A flap would cover the pin on C5." and choice(tab) == "0 ways to C5"
  expect tab.count(css(".pieces .paper")) == 3 and tab.is_disabled("Undo")
}

test "the tray counts each shape's ways to the square that's aimed at" {
  tab = open_tab("/")
  play(tab, ["F3"])
  expect tab.texts(css(".tray small")) == List<Text>.filled(10, "0 ways") + ["1 way"]
  expect tab.attribute("Bolt", "aria-pressed") == "true" and choice(tab) == "Way 1 of 1 to F3"
  play(tab, ["H4"])
  expect remark(tab) == "H4 is too far for one folding. Try a square with a dot."
}

test "Undo takes back a closing and then an unfolding, and Restart takes back everything" {
  tab = open_tab("/")
  play(tab, ["F3", "Unfold", "Fold up", "Undo"])
  expect tab.count(css(".pieces .paper")) == 6
  play(tab, ["Undo"])
  expect choice(tab) == "Way 1 of 1 to F3" and tab.is_disabled("Undo")
  play(tab, ["Unfold", "Fold up", "Restart", "F3"])
  expect choice(tab) == "Way 1 of 1 to F3" and tab.is_disabled("Undo")
}

test "the preview shows where each face would land, and follows Flip and Turn" {
  tab = open_tab("/")
  play(tab, ["F3"])
  expect planned(tab) == "red D4, orange E3, yellow F3, blue C4, violet D3"
  expect remark(tab) == "It fits." and tab.count(css(".refused")) == 0
  play(tab, ["Flip"])
  expect planned(tab) == "red D4, orange E5, yellow D5, blue C4, violet F5"
  expect tab.attribute(css(".pin:has(.in-the-way)"), "data-cell") == "F5"
  play(tab, ["Turn"])
  expect planned(tab) == "red B6, orange A6, yellow B5, blue A8, violet A7"
  expect remark(tab) == "A flap would hang off the mat." and tab.count(css(".refused")) == 1
}

test "dots mark just the squares that one folding can cover" {
  tab = open_tab("/")
  for name in ["F3", "E4", "A1"] { expect tab.count(css(".dot[data-cell={name}]")) == 1 }
  for name in ["F4", "C5", "H4"] { expect tab.count(css(".dot[data-cell={name}]")) == 0 }
}

test "an eraser lands where the preview said, and Undo brings it back" {
  tab = open_tab("/")
  play(tab, ["D4", "Unfold", "D4", "G4", "Cross"])
  expect remark(tab) == "It fits and shoves 1 eraser."
  expect tab.attribute(css(".landing"), "data-cell") == "H4"
  play(tab, ["Unfold"])
  expect tab.attribute(css(".eraser"), "data-at") == "7.0 3.0"
  play(tab, ["Undo"])
  expect tab.attribute(css(".eraser"), "data-at") == "5.0 3.0"
}
