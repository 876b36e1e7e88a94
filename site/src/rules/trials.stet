// The fewest foldings in which a maker has delivered each layout of a draft.
import ./design { Design }
import ./link

// The keys are layouts, as link.stet writes them.
pub data Trials { fewest_foldings: Map<Text, Int> = Map() }

pub fn Trials.is_empty(self) -> Bool { @fewest_foldings.is_empty() }

pub fn Trials.best_on(self, design: Design) -> Int? {
  @fewest_foldings.get(link.written_design(design))
}

pub fn Trials.note_delivery(edit self, design: Design, foldings: Int) {
  claim @best_on(design) == min(foldings, (old self).best_on(design) else foldings)

  // No result is lost or made worse, and none turns up on a layout that wasn't delivered.
  claim every any_design: Design {
    if (old self).best_on(any_design) is some(was) {
      @best_on(any_design) is some(now) and now <= was
    }
  }

  claim every other: Design {
    other == design or @best_on(other) == (old self).best_on(other)
  }

  best = min(foldings, @best_on(design) else foldings)
  @fewest_foldings[link.written_design(design)] = best
}
