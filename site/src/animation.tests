import test_tabs { BrowserTab, becomes_true, css, wait }
import ./helpers { first_route, open_game, play }
import ./rules/cube { Face }

with test_tabs

fn open_with_motion(is_reduced: Bool) -> BrowserTab {
  tab = open_game()
  tab.set_reduced_motion(is_reduced)
  tab
}

// Where the middle of each face is drawn, if its outside shows. The rest of its matrix depends on
// the net that it's folded from, and doesn't change how it looks.
fn picture_in(tab: BrowserTab, holder: Str) -> List<Text> {
  Face.all.filter_map(face => {
    paper = css("{holder} .paper.face-{face.name}:not(.inside)")
    if tab.count(paper) == 0 { return none }
    (try tab.attribute(paper, "transform")).words().list()[4..].join(" ")
  })
}

// How many different pictures are seen in the next two seconds.
fn pictures_in(tab: BrowserTab, holder: Str) -> Int {
  var seen = Set<List<Text>>()
  for _ in 0..40 {
    seen.add(picture_in(tab, holder))
    wait(50ms)
  }

  seen.size
}

test "with reduced motion, each motion is a single picture, all the way to a delivery" {
  set_time_limit(120s)
  is_reduced = each(true, false)
  tab = open_with_motion(is_reduced)
  var counts = List<Int>()
  for aim in ["C5", "F3", "", "H4", ""] {
    if aim != "" { play(tab, [aim]) }
    tab.click(css(".move"))
    counts.push(pictures_in(tab, ".pieces"))
  }

  // It balks, opens, closes and opens. On the last move it closes, is posted, and is gone.
  if is_reduced { expect counts == [1, 1, 1, 1, 3] } else { expect counts.all(count => count > 3) }
  expect tab.texts(css(".outcome")) == ["2 foldings. It can't be done in fewer."]
}

test "with reduced motion, the cube on the receipt doesn't tumble" {
  set_time_limit(120s)
  is_reduced = each(true, false)
  tab = open_with_motion(is_reduced)
  play(tab, first_route)
  count = pictures_in(tab, ".trophy")
  expect if is_reduced { count == 1 } else { count > 3 }
}

test "with reduced motion, a double click on Unfold still makes just one move" {
  set_time_limit(120s)
  tab = open_with_motion(is_reduced: true)
  tab.click(css(".move"))
  wait(150ms)
  tab.click(css(".move"))
  wait(200ms)
  expect tab.is_visible("Fold up") and tab.count(css(".pieces .inside")) == 6
  tab.click(css(".move"))
  expect tab.is_visible("Unfold")
}

// A style sheet moves by the real clock, so a test can't count on seeing the slide when it's on.
test "with reduced motion, the style sheet doesn't slide the receipt in" {
  set_time_limit(120s)
  tab = open_with_motion(is_reduced: true)
  play(tab, first_route[..5])
  tab.click("Fold up")
  expect becomes_true(3s, () => tab.count(css(".receipt")) == 1)
  first = tab.bounding_box(css(".receipt"))
  wait(1s)
  expect tab.bounding_box(css(".receipt")) == first
}
