import test_tabs { BoundingBox, BrowserTab, css, open_tab, wait }
import ./rules/cube { Face }

// Sound needs a real browser, which is slow, so only sound.tests leaves it on.
pub fn open_game(browser: Str = "tab") -> BrowserTab {
  tab = open_tab("/", browser)
  if tab.attribute("Sound", "aria-pressed") == "true" { tab.click("Sound") }
  tab.set_frame_rate(20)
  tab
}

pub fn remark(tab: BrowserTab) -> Text { tab.texts(css(".remark")).join("") }
pub fn choice(tab: BrowserTab) -> Text { tab.texts(css(".choice")).join("") }
pub fn picture(tab: BrowserTab) -> Text { tab.attribute(css(".stage"), "aria-label") else "" }
pub fn count(tab: BrowserTab) -> Int? { tab.texts(css(".count")).join("").to_int() }

pub fn square(name: Str) -> Text { ".target[data-cell={name}]" }

// Clicks each of these buttons or squares in turn, and lets the paper settle after each.
pub fn play(tab: BrowserTab, targets: [Str]) {
  for target in targets {
    if target.size == 2 { tab.click(css(square(target))) } else { tab.click(target) }
    wait(3s)
  }
}

// Where the preview puts each flap, in the order of the rainbow.
pub fn planned(tab: BrowserTab) -> Text {
  Face.all
    .filter(face => tab.count(css(".flap.face-{face.name}")) == 1)
    .map(face => "{face.name} {tab.attribute(css(".flap.face-{face.name}"), "data-cell") else ""}")
    .join(", ")
}

// Unfolds over five squares, such as "A5 B4 B6 C5 D5".
pub fn unfold_over(tab: BrowserTab, squares: Str) {
  names = squares.words().list()
  for _ in 0..100 {
    tab.click(css(square(names[4])))
    if names.all(name => tab.count(css(".flap[data-cell={name}]")) == 1) {
      return play(tab, ["Unfold"])
    }
  }

  panic("no choice covers those squares")
}

pub fn fold_over(tab: BrowserTab, squares: Str, kept: Str) {
  unfold_over(tab, squares)
  play(tab, [kept])
}

// A delivery of the first desk, in its par of two.
pub const first_route: List<Str> = ["F3", "Unfold", "F3", "H4", "Unfold", "H4"]

pub fn go_to_desk(tab: BrowserTab, number: Int) {
  tab.click("Desks")
  tab.click(css("[data-desk='{number}']"))
}

// Goes through the choices until the preview has a flap such as "blue C3".
pub fn browse_to(tab: BrowserTab, flap: Str) {
  for _ in 0..100 {
    if planned(tab).contains(flap) { return }
    tab.click("Next choice")
  }

  panic("no choice has that flap")
}

pub fn mine(place: Int, part: Str) -> Text { css(".mine li:nth-child({place}) {part}") }

pub fn open_mine(tab: BrowserTab, place: Int) {
  tab.click("Desks")
  tab.click(mine(place, ".desk"))
}

// Each entry under My desks, such as "Hop: best 1, par 1, Under way".
pub fn my_desks(tab: BrowserTab) -> List<Text> {
  tab.click("Desks")
  entries = List.filled_by(tab.count(css(".mine li")), index => {
    facts = ["small", ".unsaved", ".under-way"].flat_map(part => tab.texts(mine(index + 1, part)))
    "{tab.texts(mine(index + 1, "b"))[0]}: {facts.join(", ")}"
  })

  tab.click("Close")
  entries
}

// Copies the link of the desk that's being played, and gives it from its path on.
pub fn copy_link(tab: BrowserTab) -> Text {
  play(tab, [css(".slip [aria-label^=Share]"), "Copy link", "Close"])
  whole = tab.copied() else panic("it was copied")
  "/#{whole.cut_text("/#").1 else panic("it has a fragment")}"
}

pub fn make_blank() -> BrowserTab {
  tab = open_game()
  play(tab, ["Desks", "Make a desk"])
  tab
}

pub fn copy_desk(number: Int) -> BrowserTab {
  tab = open_game()
  go_to_desk(tab, number)
  play(tab, ["Desks", "Copy {tab.texts(css(".slip h2"))[0]}"])
  tab
}

// Clicks each of these one-word buttons or squares, as in "Pin A1 A2".
pub fn click_all(tab: BrowserTab, targets: Str) {
  for target in targets.words() {
    if target.size == 2 { tab.click(css(square(target))) } else { tab.click(target) }
  }
}

// The stamps that are drawn on the mat, in the order of the rainbow.
pub fn stamps(tab: BrowserTab) -> Text {
  Face.all
    .filter_map(face => {
      holder = ".loose:has(.face-{face.name})"
      if tab.count(css(holder)) == 0 { return none }
      cell = try tab.attribute(css(holder), "data-cell")
      turn = try tab.attribute(css("{holder} .stamp"), "transform")
      "{face.name} {cell} {turn}{if tab.count(css("{holder} .motif")) == 2 { " upright" } else { "" }}"
    })
    .join(", ")
}

// What the maker says of the par, once it has been worked out.
pub fn verdict(tab: BrowserTab) -> Text {
  wait(1s)
  tab.texts(css(".verdict")).join("")
}

pub fn are_in_view(boxes: [BoundingBox], width: Int, height: Int) -> Bool {
  boxes.all(box => {
    box.x >= 0.0
      and box.y >= 0.0
      and box.x + box.width <= F64(width)
      and box.y + box.height <= F64(height)
  })
}

pub fn follow_hints(tab: BrowserTab, foldings: Int) {
  for done in 0..foldings {
    play(tab, ["Hint"])
    left = (foldings - done).with_noun("folding", "foldings")
    kept = choice(tab).cut_last(' ').1 else panic("the choice names its aim")
    expect remark(tab) == "Try this, and keep {kept}. It's {left} to the envelope."
    play(tab, ["Unfold", "Fold up"])
  }
}
