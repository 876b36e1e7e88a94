// Every helper that the page tests share.
import test_tabs { BoundingBox, BrowserTab, css, open_tab, wait }
import ./rules/cube { Face }
import ./rules/design { Design, cell_named }
import ./rules/link { Parcel }

// # Opening the game, and acting on it

// Sound needs a real browser, which is slow, so only sound.tests leaves it on.
pub fn open_game(browser: Str = "tab") -> BrowserTab {
  tab = open_tab("/", browser)
  if tab.attribute("Sound", "aria-pressed") == "true" { tab.click("Sound") }
  tab.set_frame_rate(20)
  tab
}

pub fn square(name: Str) -> Text { ".target[data-cell={name}]" }

// A square's name, such as F4, stands for that square. Anything else is a target as it is.
fn target_for(name: Str) -> Text {
  if name.bytes is ['A'..='J', '1'..='7'] { css(square(name)) } else { name }
}

// Clicks each of these buttons or squares in turn, and lets the paper settle after each.
pub fn play(tab: BrowserTab, targets: [Str]) {
  for target in targets {
    tab.click(target_for(target))
    wait(3s)
  }
}

// Clicks each of these one-word buttons or squares, as in "Pin A1 A2", with no pause.
pub fn click_all(tab: BrowserTab, targets: Str) {
  for target in targets.words() { tab.click(target_for(target)) }
}

// It has to pause, since a tap just after one on another button in the same place is ignored.
pub fn tap_all(tab: BrowserTab, targets: [Str], pause: Duration = 3s) {
  for target in targets {
    tab.tap(target_for(target))
    wait(pause)
  }
}

pub fn press_all(tab: BrowserTab, keys: Str, pause: Duration? = none) {
  for key in keys.words() {
    tab.press(key)
    if pause is some(time) { wait(time) }
  }
}

// # Reading the page

pub fn remark(tab: BrowserTab) -> Text { tab.texts(css(".remark")).join("") }
pub fn choice(tab: BrowserTab) -> Text { tab.texts(css(".choice")).join("") }
pub fn picture(tab: BrowserTab) -> Text { tab.attribute(css(".stage"), "aria-label") else "" }
pub fn count(tab: BrowserTab) -> Int? { tab.texts(css(".count")).join("").to_int() }

pub fn slip(tab: BrowserTab) -> List<Text> { tab.texts(css(".slip hgroup > *, .count, .par")) }

// Where the preview puts each flap, in the order of the rainbow.
pub fn planned(tab: BrowserTab) -> Text {
  Face.all
    .filter(face => tab.count(css(".flap.face-{face.name}")) == 1)
    .map(face => "{face.name} {tab.attribute(css(".flap.face-{face.name}"), "data-cell") else ""}")
    .join(", ")
}

// The stamps that are drawn on the mat, in the order of the rainbow.
pub fn stamps(tab: BrowserTab) -> Text {
  Face.all
    .filter_map(face => {
      holder = ".loose:has(.face-{face.name})"
      if tab.count(css(holder)) == 0 { return none }
      cell = try tab.attribute(css(holder), "data-cell")
      turn = try tab.attribute(css("{holder} .stamp"), "transform")
      "{face.name} {cell} {turn}{if tab.count(css("{holder} .motif")) == 2 { " upright" } else { "" }}"
    })
    .join(", ")
}

pub fn are_in_view(boxes: [BoundingBox], width: Int, height: Int) -> Bool {
  boxes.all(box => {
    box.x >= 0.0
      and box.y >= 0.0
      and box.x + box.width <= F64(width)
      and box.y + box.height <= F64(height)
  })
}

pub fn everything_stored(tab: BrowserTab, but: Str? = none) -> List<(Text, Text?)> {
  tab.stored_keys(:local).filter(key => key != but).map(key => (key, tab.stored(:local, key)))
}

// # Playing

pub fn go_to_desk(tab: BrowserTab, number: Int) {
  tab.click("Desks")
  tab.click(css("[data-desk='{number}']"))
}

// Clicks a button until the preview has a flap such as "blue C3".
pub fn browse_to(tab: BrowserTab, flap: Str, button: Str = "Next choice") {
  for _ in 0..100 {
    if planned(tab).contains(flap) { return }
    tab.click(button)
  }

  panic("no choice has that flap")
}

// Unfolds over five squares, such as "A5 B4 B6 C5 D5".
pub fn unfold_over(tab: BrowserTab, squares: Str) {
  names = squares.words().list()
  for _ in 0..100 {
    tab.click(css(square(names[4])))
    if names.all(name => tab.count(css(".flap[data-cell={name}]")) == 1) {
      return play(tab, ["Unfold"])
    }
  }

  panic("no choice covers those squares")
}

pub fn fold_over(tab: BrowserTab, squares: Str, kept: Str) {
  unfold_over(tab, squares)
  play(tab, [kept])
}

pub fn follow_hints(tab: BrowserTab, foldings: Int) {
  for done in 0..foldings {
    play(tab, ["Hint"])
    left = (foldings - done).with_noun("folding", "foldings")
    kept = choice(tab).cut_last(' ').1 else panic("the choice names its aim")
    expect remark(tab) == "Try this, and keep {kept}. It's {left} to the envelope."
    play(tab, ["Unfold", "Fold up"])
  }
}

// A delivery of the first desk, in its par of two.
pub const first_route: List<Str> = ["F3", "Unfold", "F3", "H4", "Unfold", "H4"]

// # Making a desk, and trying it

pub fn make_blank() -> BrowserTab {
  tab = open_game()
  play(tab, ["Desks", "Make a desk"])
  tab
}

pub fn copy_desk(number: Int) -> BrowserTab {
  tab = open_game()
  go_to_desk(tab, number)
  play(tab, ["Desks", "Copy {tab.texts(css(".slip h2"))[0]}"])
  tab
}

// What the maker says of the par, once it has been worked out.
pub fn verdict(tab: BrowserTab) -> Text {
  wait(1s)
  tab.texts(css(".verdict")).join("")
}

pub fn title_and_pins(tab: BrowserTab) -> (Text, Text) {
  (tab.value("Title"), picture(tab).cut_text("Pins: ").1 else "")
}

pub fn offers_draft(tab: BrowserTab) -> Bool {
  tab.click("Desks")
  is_offered = tab.is_visible("Go on with my draft")
  tab.click("Close")
  is_offered
}

pub fn go_on(tab: BrowserTab) { play(tab, ["Desks", "Go on with my draft"]) }

pub fn try_it(tab: BrowserTab) {
  wait(1s)
  play(tab, ["Try it"])
}

pub fn go_back(tab: BrowserTab) { play(tab, [css(".trial button")]) }

// Tries the draft, delivers it by `go`, and comes back.
pub fn deliver_trial(tab: BrowserTab, go: fn(BrowserTab)) {
  try_it(tab)
  go(tab)
  go_back(tab)
}

pub fn press_save(tab: BrowserTab) {
  wait(1s)
  play(tab, ["Save"])
}

// # My desks, and their links

pub fn mine(place: Int, part: Str) -> Text { css(".mine li:nth-child({place}) {part}") }

pub fn open_mine(tab: BrowserTab, place: Int) {
  tab.click("Desks")
  tab.click(mine(place, ".desk"))
}

// Each entry under My desks, such as "Hop: best 1, par 1, Under way".
pub fn my_desks(tab: BrowserTab) -> List<Text> {
  tab.click("Desks")
  entries = List.filled_by(tab.count(css(".mine li")), index => {
    facts = ["small", ".unsaved", ".under-way"].flat_map(part => tab.texts(mine(index + 1, part)))
    "{tab.texts(mine(index + 1, "b"))[0]}: {facts.join(", ")}"
  })

  tab.click("Close")
  entries
}

pub fn shelve(tab: BrowserTab, id: Str, title: link.Title, design: Design, par: u32) {
  tab.store(:local, id, link.written_with_par(Parcel { title, design }, par))
}

// Copies the link of the desk that's being played, and gives it from its path on.
pub fn copy_link(tab: BrowserTab) -> Text {
  play(tab, [css(".slip [aria-label^=Share]"), "Copy link", "Close"])
  whole = tab.copied() else panic("it was copied")
  "/#{whole.cut_text("/#").1 else panic("it has a fragment")}"
}

pub fn follow_link(tab: BrowserTab, address: Str) {
  tab.visit(address)
  wait(1s)
}

// # The short desk
// It's the blank mat, 8 by 5 with the cube on B3, with its envelope moved. Its par is 1.

const short_envelope = "F4"

pub fn short_desk() -> Design {
  blank = Design.blank()
  blank.changed(:move(blank.desk().envelope, cell_named(short_envelope)))
}

// The tab has to be making a blank mat.
pub fn lay_out_short_desk(tab: BrowserTab) { click_all(tab, "Envelope {short_envelope}") }

pub fn make_short_desk(tab: BrowserTab) {
  play(tab, ["Desks", "Make a desk"])
  lay_out_short_desk(tab)
}

pub fn save_short_desk(tab: BrowserTab, title: Str) {
  make_short_desk(tab)
  tab.type("Title", title)
  press_save(tab)
}

pub const short_flaps = "C3 D3 D4 E4 F4"

pub fn go_the_short_way(tab: BrowserTab) { fold_over(tab, short_flaps, "F4") }
pub fn go_halfway(tab: BrowserTab) { fold_over(tab, short_flaps, "E4") }
pub fn go_the_other_half(tab: BrowserTab) { fold_over(tab, "D4 E3 E5 F4 G4", "F4") }

pub fn go_the_long_way(tab: BrowserTab) {
  go_halfway(tab)
  go_the_other_half(tab)
}
