// What the page says about moves, stamps, the making of a desk, links and the desk as a whole.
import ./rules/design { Breach, Thing, least_side, most_erasers, most_height, most_width }
import ./rules/desk { name_of }
import ./rules/grid { Cell, Heading }
import ./rules/journey { Journey, Refusal }
import ./rules/link { Unreadable, most_title_characters }
import ./rules/par { Appraisal, Misfit }
import ./rules/stamps { Stamp }

pub data Remark { text: Text, is_warning: Bool = false }

pub fn warning(text: Str) -> Remark { Remark { text, is_warning: true } }

// # Moves

pub const invitation = Remark { text: "Pick a shape, or click a square to aim at it. Then unfold." }

pub fn about_reach(aim: Cell) -> Remark {
  Remark { text: "{name_of(aim)} is too far for one folding. Try a square with a dot." }
}

pub fn about_refusal(refusal: Refusal) -> Remark {
  warning(match refusal {
    :covers_pin(pin) => "A flap would cover the pin on {name_of(pin)}."
    :jams(jam) => "A flap would push an eraser into the pin on {name_of(jam.pin)}."
    :leaves_mat(_) => "A flap would hang off the mat."
  })
}

pub fn about_unfolding(before: Journey, after: Journey) -> Remark {
  picked = after.picked_since(before)
  if picked.first_where(stamp => stamp.is_spoiled()) is some(stamp) {
    return warning("It fits, but the {stamp.requested.motif} would stick {fault_of(stamp)}.")
  }

  var deeds: List<Text> = ["fits"]
  shoved = after.shoved_since(before).size
  if shoved > 0 { deeds.push("shoves {shoved.with_noun("eraser", "erasers")}") }
  if not picked.is_empty() { deeds.push("picks up {named(picked)}") }
  Remark { text: "It {listed(deeds)}." }
}

pub fn about_spoiled(stamp: Stamp) -> Remark {
  warning("The {stamp.requested.motif} is stuck {fault_of(stamp)}. Undo to peel it off.")
}

pub fn about_postage_due(journey: Journey) -> Remark {
  warning(
    "It can't be posted without {named(journey.stamps.filter(stamp => stamp.stuck is none))}."
  )
}

pub fn about_closing(journey: Journey, kept: Cell) -> Remark {
  if kept == journey.cube.cell { return warning("It has to close around a different face.") }
  Remark { text: "Now choose the square that stays put." }
}

// # Stamps

fn fault_of(stamp: Stamp) -> Text {
  stuck = stamp.stuck else panic("a loose stamp has no fault")
  if stuck.face != stamp.requested { return "on the {stuck.face.name} face" }
  if stuck.top == stuck.face.top().opposite() { "upside down" } else { "sideways" }
}

pub fn request_of(stamp: Stamp) -> Text {
  color = stamp.requested.name
  if stamp.must_be_upright { "{color}, upright" } else { "{color} face" }
}

pub fn state_of(stamp: Stamp) -> Text {
  match stamp.status() {
    :loose => "waiting on {name_of(stamp.cell)}"
    :placed => "in place"
    :on_wrong_face | :crooked => "stuck {fault_of(stamp)}"
  }
}

// # Making a desk

pub table direction_of(heading: Heading) -> Str {
  :north => "up"
  :east  => "right"
  :south => "down"
  :west  => "left"
}

fn noun_for(thing: Thing) -> Text {
  match thing {
    :cube => "cube"
    :envelope => "envelope"
    :pin => "pin"
    :eraser => "eraser"
    :stamp(postage) => "{postage.face.name} stamp"
  }
}

pub fn about_square(thing: Thing?, cell: Cell) -> Text {
  "{name_of(cell)}: {thing.map(noun_for) else "empty"}"
}

pub fn about_selection(thing: Thing, cell: Cell) -> Text {
  "The {noun_for(thing)} on {name_of(cell)} is selected. Click a square to move it there."
}

pub fn about_breach(breach: Breach) -> Text {
  match breach {
    :bad_width => "A mat is {least_side} to {most_width} squares wide."
    :bad_height => "A mat is {least_side} to {most_height} squares high."
    :off_mat(cell) => "The mat would cut off what's on {name_of(cell)}."
    :taken(cell) => "{name_of(cell)} is taken, and a square holds one thing."
    :not_one_cube => "A desk has just one cube."
    :not_one_envelope => "A desk has just one envelope."
    :too_many_erasers => "A desk has at most {most_erasers} erasers."
    :second_stamp(face) => "A desk has at most one {face.name} stamp."
  }
}

pub fn about_par(appraisal: Appraisal?) -> Remark {
  match appraisal {
    none => Remark { text: "Working out the par…" }
    some(:par(par)) => Remark { text: "The par is {par}." }
    some(:hopeless(misfits)) =>
      warning((["It can't be delivered."] + misfits.map(about_misfit)).join(" "))
    some(:at_least(least)) => warning(
      "The search for a par gave up. It would take at least {least.with_noun("folding", "foldings")}. Try fewer erasers."
    )
  }
}

fn about_misfit(misfit: Misfit) -> Text {
  stamp = misfit.stamp
  fault = "The {stamp.requested.name} stamp on {name_of(stamp.cell)} can never go on as requested."
  if misfit.cures.is_empty() { return fault }
  "{fault} Turn it to point {misfit.cures.map(direction_of).join(" or ")}."
}

pub const title_rule: Text = "A title has 1 to {most_title_characters} characters."

// # Links

pub fn about_link(fault: Unreadable) -> Text {
  match fault {
    :damaged => "This link is damaged. It may have been cut short, so ask for it again."
    :bad_title => "This link's desk breaks the rules. {title_rule}"
    :breaks(breach) => "This link's desk breaks the rules. {about_breach(breach)}"
  }
}

// # The whole desk

// The desk in words, for someone who can't see it. The slip says where the stamps are.
pub fn picture_of(journey: Journey) -> Text {
  desk = journey.desk
  erasers = journey.erasers.filter(eraser => desk.has(eraser))
  var text =
    "The cube is on {name_of(journey.cube.cell)}, and the envelope on {name_of(desk.envelope)}."
  if not desk.pins.is_empty() { text.add(" Pins: {listed(desk.pins.map(name_of))}.") }
  if not erasers.is_empty() { text.add(" Erasers: {listed(erasers.map(name_of))}.") }
  text
}

fn named(stamps: [Stamp]) -> Text { listed(stamps.map(stamp => "the {stamp.requested.motif}")) }

fn listed(items: [Text]) -> Text {
  last = items.size - 1
  if last <= 0 { items.join("") } else { "{items[..last].join(", ")} and {items[last]}" }
}

expect listed(["a"]) == "a" and listed(["a", "b", "c"]) == "a, b and c"
