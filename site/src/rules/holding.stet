// A draft as a tab holds it, and the choice between that and the one that the browser keeps.
import ./drafts { Draft }
import ./lineage { Lineage }

// It's borrowed if other tabs made all of its changes.
pub data Holding { draft: Draft, lineage: Lineage = Lineage {}, is_borrowed: Bool = false }

pub fn Holding.changed_to(self, next: Draft, run: Str) -> Holding {
  Holding { draft: next, lineage: @lineage.after_change(run), is_borrowed: false }
}

// `saved` has every change that has gone into My desks.
fn Holding.has_own_unsaved_work(self, saved: Lineage) -> Bool {
  claim result == (@draft.is_worth_keeping() and not @is_borrowed and not saved.follows(@lineage))

  if @is_borrowed or saved.follows(@lineage) { return false }
  @draft.is_worth_keeping()
}

// It's now this tab's work, even if it came from another.
pub fn Holding.after_failed_save(self) -> Holding {
  Holding { ..self, draft: @draft.after_failed_save(), is_borrowed: false }
}

// The browser's draft, if that's the tab's, carried further.
pub fn carried_on(held: Holding, latest: Holding?) -> Holding? {
  later = try latest
  if later.lineage == held.lineage or not later.lineage.follows(held.lineage) { return none }
  Holding { ..later, is_borrowed: held.is_borrowed }
}

// What a tab should go on with.
pub fn chosen(held: Holding, latest: Holding?, saved: Lineage) -> Holding? {
  // A tab never loses sight of its own unsaved work.
  claim if held.has_own_unsaved_work(saved) {
    result is some(next)
      and not next.is_borrowed
      and (next == held or next.lineage.follows(held.lineage))
  }

  // The browser's draft is offered unless the tab has work of its own that it lacks.
  claim if latest is some(kept) {
    result is some(next)
      and (Holding { ..next, is_borrowed: kept.is_borrowed } == kept
        or next == held
          and not held.is_borrowed
          and held.draft.is_worth_keeping()
          and (kept.lineage == held.lineage or not kept.lineage.follows(held.lineage)))
  }

  if carried_on(held, latest) is some(later) { return later }
  if held.has_own_unsaved_work(saved) { return held }
  Holding { ..(try latest), is_borrowed: true }
}
