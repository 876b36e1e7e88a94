// A desk that's being made.
import ./design { Design }
import ./levels { Level }
import ./trials { Trials }

pub data Draft {
  title: Text,  // It's whatever has been typed.
  design: Design,
  id: Text? = none,            // The one of My desks that it's to replace, if any.
  needs_saving: Bool = false,  // It has been changed, or its maker has tried in vain to save it.
  trials: Trials = Trials {},
}

pub fn Draft.blank() -> Draft { Draft { title: "My desk", design: Design.blank() } }

pub fn Draft.copy_of(level: Level) -> Draft { Draft { title: level.title, design: level.design() } }

pub fn Draft.edit_of(level: Level) -> Draft { Draft { ..Draft.copy_of(level), id: level.id() } }

pub fn Draft.is_worth_keeping(self) -> Bool { @needs_saving or not @trials.is_empty() }

// Pressing Save shows that even an untouched copy is wanted. That belongs to the draft and not to
// the tab, since it's still so in any tab that goes on with it.
pub fn Draft.after_failed_save(self) -> Draft {
  if @is_worth_keeping() { self } else { Draft { ..self, needs_saving: true } }
}
