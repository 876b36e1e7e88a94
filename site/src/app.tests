import test_tabs { BrowserTab, css, wait }
import ./helpers {
  are_in_view, browse_to, choice, first_route, go_to_desk, open_game, planned, play, remark,
}
import ./rules/nets { Net }

with test_tabs

test "a desk is drawn with all that's on it, and the eleven shapes" {
  tab = open_game()
  expect tab.count(css(".pin")) == 4 and tab.count(css(".eraser")) == 1
  expect tab.count(css(".pieces .paper")) == 3 and tab.count(css(".tray button")) == 11
  expect tab.attribute(css(".envelope"), "data-cell") == "H4"
  expect tab.attribute(css(".stage"), "aria-label")
    == "The cube is on B4, and the envelope on H4. Pins: C1, C5, F5 and G5. Erasers: F4."
}

test "the cube opens over the square that's aimed at, and closes around it" {
  tab = open_game()
  play(tab, ["E4", "Cross", "Unfold"])
  expect tab.count(css(".pieces .paper")) == 6 and tab.is_disabled("Cross")
  expect choice(tab) == "Keep orange on E4"
  play(tab, ["E4"])

  // Three quarter turns to the east leave blue on top, and green to the east.
  for face in ["blue", "yellow", "green"] {
    expect tab.count(css(".pieces .paper.face-{face}")) == 1
  }
}

test "it won't close around the square that it opened from, or one that it doesn't cover" {
  tab = open_game()
  play(tab, ["Unfold", "H1", "B4", "Fold up"])
  expect remark(tab) == "It has to close around a different face."
  expect tab.count(css(".pieces .paper")) == 6
}

test "an unfolding over a pin is refused" {
  tab = open_game()
  play(tab, ["C5", "Unfold"])
  expect remark(tab) == "A flap would cover the pin on C5." and choice(tab) == "0 ways to C5"
  expect tab.count(css(".pieces .paper")) == 3 and tab.is_disabled("Undo")
}

test "the tray counts each shape's ways to the square that's aimed at" {
  tab = open_game()
  play(tab, ["F3"])
  expect tab.texts(css(".tray small")) == List<Text>.filled(10, "0 ways") + ["1 way"]
  expect tab.attribute("Bolt", "aria-pressed") == "true" and choice(tab) == "Way 1 of 1 to F3"
  play(tab, ["H4"])
  expect remark(tab) == "H4 is too far for one folding. Try a square with a dot."
}

test "Undo takes back a closing and then an unfolding, and Restart takes back everything" {
  tab = open_game()
  play(tab, ["F3", "Unfold", "Fold up", "Undo"])
  expect tab.count(css(".pieces .paper")) == 6
  play(tab, ["Undo"])
  expect choice(tab) == "Way 1 of 1 to F3" and tab.is_disabled("Undo")
  play(tab, ["Unfold", "Fold up", "Restart", "F3"])
  expect choice(tab) == "Way 1 of 1 to F3" and tab.texts(css(".count")) == ["0"]
}

test "the preview shows where each face would land, and follows Flip and Turn" {
  tab = open_game()
  play(tab, ["F3"])
  expect planned(tab) == "red D4, orange E3, yellow F3, blue C4, violet D3"
  expect remark(tab) == "It fits." and tab.count(css(".refused")) == 0
  play(tab, ["Flip"])
  expect planned(tab) == "red D4, orange E5, yellow D5, blue C4, violet F5"
  expect tab.attribute(css(".pin:has(.in-the-way)"), "data-cell") == "F5"
  play(tab, ["Turn"])
  expect planned(tab) == "red B6, orange A6, yellow B5, blue A8, violet A7"
  expect remark(tab) == "A flap would hang off the mat." and tab.count(css(".refused")) == 1
}

test "pressing a shape again goes through its ways, with each face where the journey has left it" {
  set_time_limit(120s)
  (desk, foldings): (Int, List<(Str, Str, Str)>) = each(
    (
      10,
      [
        ("Cross", "red D5, orange A5, yellow B6, blue C5, violet B4", "D5"),
        ("Bolt", "orange E5, yellow F6, green F5, blue G6, violet H6", "H6"),
        ("Cross", "red F5, orange I5, yellow H4, green H5, blue G5", "H5"),
      ],
    ),
    (
      12,
      [
        ("Key", "red B4, orange A6, yellow B3, blue C5, violet B5", "B3"),
        ("Glider", "red B4, orange A3, green C2, blue C3, violet D3", "D3"),
        ("Key", "red B4, orange A3, yellow B3, green A2, blue C3", "B3"),
        ("Key", "red B4, orange A3, green B6, blue C4, violet B5", "B4"),
        ("Swan", "orange C1, yellow B3, green C2, blue C3, violet D3", "D3"),
        ("Hammer", "red G4, orange E3, yellow F3, green G2, blue G3", "G3"),
        ("Key", "red I4, orange I3, yellow J3, green J2, violet H3", "J3"),
      ],
    ),
  )
  tab = open_game()
  tab.set_frame_rate(4)
  go_to_desk(tab, desk)
  for (shape, flaps, kept) in foldings {
    play(tab, [kept])
    browse_to(tab, flaps, button: shape)
    play(tab, ["Unfold", kept])
  }

  expect tab.texts(css(".count")) == ["{foldings.size}"]
}

test "dots mark just the squares that one folding can cover" {
  tab = open_game()
  for name in ["F3", "E4", "A1"] { expect tab.count(css(".dot[data-cell={name}]")) == 1 }
  for name in ["F4", "C5", "H4"] { expect tab.count(css(".dot[data-cell={name}]")) == 0 }
}

test "an eraser lands where the preview said, and Undo brings it back" {
  tab = open_game()
  play(tab, ["D4", "Unfold", "D4", "G4", "Cross"])
  expect remark(tab) == "It fits and shoves 1 eraser."
  expect tab.attribute(css(".landing"), "data-cell") == "H4"
  play(tab, ["Unfold"])
  expect tab.attribute(css(".eraser"), "data-at") == "7.0 3.0"
  play(tab, ["Undo"])
  expect tab.attribute(css(".eraser"), "data-at") == "5.0 3.0"
}

test "a double click on Unfold doesn't fold the cube up again" {
  tab = open_game()
  tab.click(css(".move"))
  wait(150ms)
  tab.click(css(".move"))
  wait(3s)
  expect tab.is_visible("Fold up") and tab.count(css(".pieces .inside")) == 6
}

test "Undo and Restart cut a motion short, and leave nothing of it behind" {
  tab = open_game()
  resting = tab.attribute(css(".pieces .face-red"), "transform")
  tab.click("Unfold")
  wait(400ms)
  expect tab.attribute(css(".pieces .face-red"), "transform") != resting
  tab.click(each("Undo", "Restart"))
  always(() => tab.attribute(css(".pieces .face-red"), "transform") == resting, () => wait(2s))
  play(tab, ["Unfold"])
  expect tab.is_visible("Fold up")
}

test "a delivery in par earns three stars, and leads to the next desk" {
  tab = open_game()
  play(tab, first_route)
  expect tab.texts(css(".outcome")) == ["2 foldings. It can't be done in fewer."]
  expect tab.attribute(css(".stars"), "aria-label") == "3 of 3 stars"
  expect tab.count(css(".sealed")) == 1 and tab.is_focused("Next desk")
  play(tab, ["Next desk"])
  expect tab.is_visible("Postage Due") and tab.texts(css(".count, .par")) == ["0", "par 1"]
  expect tab.is_disabled("Undo") and tab.count(css(".sealed")) == 0
}

test "a longer way earns fewer stars, and a refusal or an undone folding isn't counted" {
  tab = open_game()
  play(tab, ["C5", "Unfold", "F3", "Unfold", "Undo", "E4", "Cross", "Unfold", "E4"])
  play(tab, ["F3", "Key", "Unfold", "F3", "H4", "Dog", "Unfold", "H4"])
  expect tab.texts(css(".outcome")) == ["3 foldings. It can be done in 2."]
  expect tab.texts(css(".receipt li")) == ["Cross", "Key", "Dog"]
  expect ["B4", "E4", "F3"].flat_map(name => tab.texts(css(".stop[data-cell={name}]")))
    == ["1", "2", "3"]
  expect tab.count(css(".earned")) == 2
}

test "a stamp on the wrong face is warned of, and keeps the cube out of the envelope" {
  tab = open_game()
  play(tab, first_route + ["Next desk", "C3", "Stairs"])
  expect tab.texts(css(".request, .state")) == ["violet face", "waiting on C3"]
  browse_to(tab, "blue C3")
  expect remark(tab) == "It fits, but the tulip would stick on the blue face."
  expect tab.count(css(".verdict.wrong")) == 1
  play(tab, ["Unfold", "C3", "E4", "Unfold", "E4"])
  expect remark(tab) == "The tulip is stuck on the blue face. Undo to peel it off."
  expect tab.texts(css(".state")) == ["stuck on the blue face"] and tab.count(css(".receipt")) == 0
}

test "a stamp that's picked up is drawn on its face, pointing as it did on the desk" {
  tab = open_game()
  play(tab, first_route + ["Next desk", "E4", "Cross"])
  browse_to(tab, "violet C3")
  expect remark(tab) == "It fits and picks up the tulip."
  expect tab.count(css(".verdict")) == 1 and tab.count(css(".wrong")) == 0
  lying = tab.attribute(css(".loose"), "transform")
  play(tab, ["Unfold"])
  expect tab.count(css(".loose")) == 0 and tab.texts(css(".state")) == ["in place"]
  expect tab.attribute(css(".pieces .paper.face-violet"), "transform") == lying
  expect tab.attribute(css(".pieces .paper.face-violet .stamp"), "transform") == "rotate(0)"
  play(tab, ["Fold up"])
  expect tab.is_visible("Delivered!")
}

test "the envelope won't take a cube that has left a stamp behind" {
  tab = open_game()
  play(tab, first_route + ["Next desk", "E4"])
  while planned(tab).contains("C3") { tab.click("Next choice") }
  play(tab, ["Unfold", "Fold up"])
  expect remark(tab) == "It can't be posted without the tulip." and tab.count(css(".receipt")) == 0
}

test "the first screen says what to do, and no desk opens with a warning" {
  tab = open_game()
  expect remark(tab) == "Pick a shape, or click a square to aim at it. Then unfold."
  for number in 2..=12 {
    go_to_desk(tab, number)
    expect tab.count(css(".trouble")) == 0
  }
}

test "an unfolding that would push an eraser into a pin is refused, and moves nothing" {
  tab = open_game()
  go_to_desk(tab, 4)
  before = tab.attribute(css(".stage"), "aria-label")
  play(tab, ["Turn", "Turn", "Turn"])
  expect planned(tab) == "red D2, orange A2, yellow B3, blue C2, violet B1"
  play(tab, ["Unfold"])
  expect remark(tab) == "A flap would push an eraser into the pin on E2."
  expect tab.count(css(".trouble")) == 1 and tab.texts(css(".count")) == ["0"]
  expect tab.attribute(css(".stage"), "aria-label") == before
}

test "a stamp that has to be upright is no good on its own face the wrong way round" {
  tab = open_game()
  go_to_desk(tab, 9)
  play(tab, ["B3"])
  expect planned(tab).contains("yellow B3") and remark(tab) == "It fits and picks up the crown."
  go_to_desk(tab, 6)
  play(tab, ["C2"])
  browse_to(tab, "violet C2")
  play(tab, ["Unfold", "C2", "E4"])
  browse_to(tab, "yellow E4")
  expect remark(tab) == "It fits, but the crown would stick upside down."
}

test "random clicks and reloads never break the page" {
  set_time_limit(120s)
  open_game().run_random_steps(80)
}

test "the cube turns see-through while it hides a stamp" {
  tab = open_game()
  go_to_desk(tab, 2)
  expect tab.count(css(".see-through")) == 0
  play(tab, ["C4"])
  browse_to(tab, "violet D3")
  play(tab, ["Unfold", "C4"])
  expect tab.count(css(".see-through")) == 1
}

test "an eraser turns see-through while it sits on a stamp" {
  tab = open_game()
  go_to_desk(tab, 8)
  play(tab, ["D5", "Stairs"])
  browse_to(tab, "blue C3")
  play(tab, ["Unfold"])
  expect tab.attribute(css(".on-stamp .eraser"), "data-at") == "3.0 2.0"
}

test "a narrow window shows all that a wide one does, and none of it runs off the side" {
  set_time_limit(120s)
  opened = each("", "Desks", "How to play")
  tab = open_game()
  go_to_desk(tab, 12)
  if opened != "" { play(tab, [opened]) }
  if opened == "How to play" { play(tab, ["Keyboard"]) }
  wide = tab.screen()
  for width in [900, 640, 320] {
    tab.resize(width, 700)
    expect tab.screen() == wide
    expect not tab.overflows_horizontally(css(if opened == "" { "html" } else { "dialog" }))
  }
}

fn expect_playable(tab: BrowserTab, width: Int, height: Int) {
  squares = tab.bounding_boxes(css(".target"))
  buttons: List<Text> = ["Previous choice", "Next choice", "Turn", "Flip", css(".move"), "Undo"]
  needed = (buttons + [css(".remark"), css(".count")]).map(target => tab.bounding_box(target))
  expect are_in_view(squares + needed, width, height)
  expect needed.all(box => needed.count(other => other.overlaps(box)) == 1)
  for note in tab.bounding_boxes(css("main > header, .note, .tray, .postmark")) {
    expect not squares.any(square => square.overlaps(note))
  }

  expect not tab.overflows_horizontally(css(".controls"))
}

test "on a phone held sideways, a move is made without scrolling, and the mat never leaves" {
  set_time_limit(240s)
  (width, height) = each((844, 390), (667, 375), (568, 320), (960, 600), (1024, 450))
  tab = open_game()
  tab.resize(width, height)
  for desk in [2, 12] {
    go_to_desk(tab, desk)
    expect_playable(tab, width, height)
  }

  // The status line is at its longest with a refusal on top of a spoiled stamp.
  play(tab, ["C4"])
  while tab.count(css(".verdict.wrong")) == 0 { tab.click("Next choice") }
  play(tab, ["Unfold"])
  expect_playable(tab, width, height)
  play(tab, ["C4", "D4"])
  expect remark(tab).starts_with("A flap would") and remark(tab).ends_with("peel it off.")
  expect_playable(tab, width, height)

  for target in Net.all.map(net => "{net.title}") + [css(".slip li:last-child")] {
    tab.click(target)
    boxes = tab.bounding_boxes(css(".target"))
    expect boxes.size == 70 and are_in_view(boxes, width, height)
  }

  expect are_in_view([tab.bounding_box(css(".slip li:last-child .request"))], width, height)
}

test "on a phone held sideways, the receipt is in view beside the mat" {
  set_time_limit(120s)
  tab = open_game()
  tab.resize(667, 375)
  play(tab, first_route)
  expect are_in_view(tab.bounding_boxes(css(".target, .receipt")), 667, 375)
  expect not tab.overflows_horizontally(css(".receipt"))
}
