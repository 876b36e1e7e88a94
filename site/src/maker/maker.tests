import test_tabs { BrowserTab, css }
import ../helpers { click_all, copy_desk, follow_hints, make_blank, picture, play, stamps, verdict }

with test_tabs

fn size(tab: BrowserTab) -> Text { tab.texts(css(".size")).join(", ") }

test "things are placed, moved and removed, and Undo takes back each change" {
  set_time_limit(120s)
  tab = make_blank()
  var seen: List<Text> = [picture(tab)]
  for clicks in ["Pin A1", "Eraser H5", "Cube C2", "Envelope F4", "Select A1 D1", "Remove H5"] {
    click_all(tab, clicks)
    seen.push(picture(tab))
  }

  expect seen[0] == "The cube is on B3, and the envelope on G3."
  expect seen[5] == "The cube is on C2, and the envelope on F4. Pins: D1. Erasers: H5."
  expect seen[6] == "The cube is on C2, and the envelope on F4. Pins: D1."
  expect tab.attribute(css(".stage .pin"), "data-cell") == "D1"
  click_all(tab, "A5 Select D1 D1")  // These change nothing, so there's nothing to undo.
  for earlier in seen[..6].reversed() {
    tab.click("Undo")
    expect picture(tab) == earlier
  }

  expect tab.is_disabled("Undo")
}

test "a change that breaks a rule is refused, with the reason" {
  set_time_limit(120s)
  (allowed, refused, reason) = each(
    ("Narrower", "Narrower", "The mat would cut off what's on G3."),
    ("Wider Wider", "Wider", "A mat is 4 to 10 squares wide."),
    ("Shorter", "Shorter", "A mat is 4 to 7 squares high."),
    ("Pin", "B3", "B3 is taken, and a square holds one thing."),
    ("Select B3", "G3", "G3 is taken, and a square holds one thing."),
    ("Remove", "G3", "A desk has just one envelope."),
    ("Eraser A1 B1 C1 D1 E1 F1 G1 H1", "A2", "A desk has at most 8 erasers."),
    ("Stamp red A1", "A2", "A desk has at most one red stamp."),
    ("Stamp red A1 blue B1 Select B1", "red", "A desk has at most one red stamp."),
  )
  tab = make_blank()
  click_all(tab, allowed)
  expect tab.count(css(".trouble")) == 0
  before = (picture(tab), stamps(tab), size(tab))
  click_all(tab, refused)
  expect tab.texts(css(".trouble:not(.verdict)")) == [reason]
  expect (picture(tab), stamps(tab), size(tab)) == before
}

test "the mat grows and shrinks at its right and bottom edges" {
  set_time_limit(120s)
  tab = make_blank()
  click_all(tab, "Narrower Taller Taller")
  expect size(tab) == "7 wide, 7 high" and tab.count(css(".target")) == 49
  expect picture(tab) == "The cube is on B3, and the envelope on G3."
}

test "a stamp's color, direction and uprightness are chosen before or after it's placed" {
  set_time_limit(120s)
  tab = copy_desk(2)
  click_all(tab, "Stamp blue Upright")
  tab.click("Point left")
  click_all(tab, "A1 green")
  expect stamps(tab) == "blue A1 rotate(270) upright, violet C3 rotate(0)"
  click_all(tab, "Select A1 C3 yellow Upright")
  tab.click("Point down")
  click_all(tab, "D2")
  expect stamps(tab) == "yellow D2 rotate(180) upright, blue A1 rotate(270) upright"
}

test "making a desk leaves the journey as it was" {
  set_time_limit(120s)
  tab = copy_desk(4)
  click_all(tab, "Remove C2 Leave")
  expect tab.is_visible("Desk 4 of 12") and tab.count(css(".eraser")) == 4
}

test "the par follows each change, and an earlier design's is never shown" {
  set_time_limit(120s)
  tab = make_blank()
  expect verdict(tab) == "The par is 2."
  click_all(tab, "Envelope F4")
  expect tab.texts(css(".verdict")) == ["Working out the par…"]
  expect verdict(tab) == "The par is 1."
  click_all(tab, "Undo")
  expect verdict(tab) == "The par is 2."
  click_all(tab, "F4")
  always(
    () => not tab.has_text(css(".verdict"), "The par is 1."),
    () => {
      click_all(tab, "H1")
      expect verdict(tab) == "The par is 2."
    },
  )
}

test "a wall, a gap in it and an eraser in the gap each change the answer" {
  set_time_limit(120s)
  tab = make_blank()
  answers = ["Pin E1 E2 E3 E4 E5", "Remove E1 Pin G1", "Eraser F1", "Remove G1"].map(clicks => {
    click_all(tab, clicks)
    verdict(tab)
  })

  expect answers
    == ["It can't be delivered.", "The par is 2.", "It can't be delivered.", "The par is 2."]
}

test "a stamp that can never go on is named, with the ways of pointing it that would cure that" {
  set_time_limit(120s)
  tab = copy_desk(2)
  click_all(tab, "C3 Upright")
  answers = ["up", "down", "right", "left"].map(way => {
    tab.click("Point {way}")
    verdict(tab)
  })

  never_on = "It can't be delivered. The violet stamp on C3 can never go on as requested."
  turn_it = "{never_on} Turn it to point right or left."
  expect answers == [turn_it, turn_it, "The par is 1.", "The par is 2."]
  click_all(tab, "red Upright")
  expect verdict(tab) == "The par is 3."
  click_all(tab, "violet Pin C2 B3 D3 C4")
  expect verdict(tab) == never_on
}

test "the largest mat with six stamps has a par of 6, which its hints deliver" {
  set_time_limit(480s)
  tab = make_blank()
  tab.set_frame_rate(4)
  click_all(tab, "Wider Wider Taller Taller Cube A1 Envelope J7")
  click_all(tab, "Stamp red C2 orange H1 yellow E4 green B6 blue J3 violet G6")
  expect verdict(tab) == "The par is 6."
  play(tab, ["Save"])
  follow_hints(tab, 6)
  expect tab.texts(css(".outcome")) == ["6 foldings. It can't be done in fewer."]
}

expect wording.about_par(Appraisal.at_least(5)).text
  == "The search for a par gave up. It would take at least 5 foldings. Try fewer erasers."

test "random clicks and reloads never break the maker" {
  set_time_limit(240s)
  copy_desk(2).run_random_steps(80)
}
