// The fewest foldings in which a maker has delivered each design of a draft.
import ./best { after_delivery, believed }
import ./design { Design }
import ./link

// The keys are designs, as link.stet writes them.
pub data Trials { fewest_foldings: Map<Text, Int> = Map() }

pub fn Trials.is_empty(self) -> Bool { @fewest_foldings.is_empty() }

fn Trials.kept_on(self, design: Design) -> Int? {
  @fewest_foldings.get(link.written_design(design))
}

pub fn Trials.best_on(self, design: Design, par: Int) -> Int? {
  claim if result is some(best) { best >= par }

  believed(@kept_on(design), par)
}

pub fn Trials.note_delivery(edit self, design: Design, foldings: Int, par: Int) {
  claim @kept_on(design) == min(foldings, (old self).best_on(design, par) else foldings)

  // No true result is lost or made worse, and none turns up on a design that wasn't delivered.
  claim every any_design: Design {
    if (old self).best_on(any_design, par) is some(was) {
      @kept_on(any_design) is some(now) and now <= was
    }
  }

  claim every other: Design {
    other == design or @kept_on(other) == (old self).kept_on(other)
  }

  best = after_delivery(@kept_on(design), foldings, par)
  @fewest_foldings[link.written_design(design)] = best
}
