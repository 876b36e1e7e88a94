// Lays out the next move of a shortest delivery, from wherever the player has got to.
import ./game
import ./rules/desk { name_of }
import ./rules/journey { Journey }
import ./rules/plan { Plan }
import ./rules/route { Step }
import ./rules/solver { Search }
import ./wording { Remark, warning }

// The page gets a turn between batches.
const advances_per_batch = 40

// What was said about a plan is only shown for as long as that's still the plan.
data Advice { journey: Journey, plan: Plan, remark: Remark }

var advice: Advice? = none

// A search only notices between batches that the player has moved on.
var searched: Journey? = none
live is_looking = look.running and @searched == game.journey

pub live remark: Remark? = if @is_looking {
  Remark { text: "Looking for a way…" }
} else if @advice is some(advice) and advice.journey == game.journey and advice.plan == game.plan {
  advice.remark
} else {
  none
}

pub fn ask() {
  if not @is_looking { look() }
}

action look() {
  restart if running

  journey = copy game.journey
  @searched = journey
  var search = Search(journey)
  loop {
    for _ in 0..advances_per_batch { search.advance() }
    if search.is_over() { break }
    await sleep(1ms)
    if game.journey != journey { return }
  }

  if search.verdict is some(:route(route)) { follow(route.steps) }
  @advice = Advice { journey, plan: game.plan, remark: describe(search) }
}

fn follow(steps: [Step]) {
  match steps {
    [:unfold(layout), :close(aim), ..] => game.propose(Plan { layout, aim })
    [:close(kept), ..] => game.aim_at(kept)
    else => return
  }
}

fn describe(search: Search) -> Remark {
  if search.verdict is none {
    least = search.least_foldings.with_noun("folding", "foldings")
    return warning("The hint gave up. Any way from here takes at least {least}. Try Undo.")
  }

  some(:route(route)) =
    search.verdict else return warning("It can't be delivered from here. Try Undo.")
  left = route.foldings().with_noun("folding", "foldings")
  text = match route.steps {
    [:close(kept)] => "Close around {name_of(kept)}."
    [:close(kept), ..] => "Close around {name_of(kept)}. Then it's {left} to the envelope."
    [_, :close(kept), ..] => "Try this, and keep {name_of(kept)}. It's {left} to the envelope."
    else => "It has arrived."
  }

  Remark { text }
}
