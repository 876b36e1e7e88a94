// Which draft this tab holds, and how it comes by another.
import page
import widgets/dialog
import ../rules/design { Design }
import ../rules/drafts { Draft }
import ../rules/holding { Holding }
import ../shelf
import ./kept_draft

pub var held = kept_draft.resume() else Holding { draft: Draft.blank() }
pub var is_kept = true

// The name under which the lineage counts this page's changes to the draft.
var run = page.uuid()

// A desk that couldn't be saved is listed until a reload, and the next Save takes its place.
var failed_id: Text? = none

// The draft that Desks offers. Another tab can change this at any time.
pub fn offered() -> Holding? { kept_draft.offered(@held) }

// Discards any draft that's offered. Returns false if its maker won't have that.
pub fn make_way() -> Bool {
  while offered() is some(doomed) {
    if not await may_discard(doomed.draft) { return false }

    // If another tab has changed it meanwhile, the answer wasn't about that work.
    if offered() == doomed {
      kept_draft.discard(doomed)
      break
    }
  }

  true
}

fn may_discard(doomed: Draft) -> Bool {
  detail = if doomed.needs_saving {
    "The changes to “{doomed.title}” haven't been saved."
  } else {
    "Your best trial of “{doomed.title}” hasn't been saved."
  }

  await dialog.confirm("Discard your draft?", detail, accept: "Discard", is_destructive: true)
}

// Taking up a draft isn't a change, so the one that the browser keeps stays as it is.
pub fn take_up(next: Holding) {
  if not next.lineage.follows(@held.lineage) { @failed_id = none }
  @held = next
  @is_kept = kept_draft.hold(next)
  @run = page.uuid()
}

pub fn change_to(next: Draft) {
  @held = @held.changed_to(next, @run)
  @is_kept = kept_draft.keep(@held)
}

// A trial that betters nothing is no change.
pub fn note_delivery(tried: Design, foldings: Int, par: Int) {
  var next = copy @held.draft
  next.trials.note_delivery(tried, foldings, par)
  if next != @held.draft { change_to(next) }
}

pub fn id_to_save_under() -> Text { @held.draft.id else @failed_id else shelf.new_id() }

pub fn note_saved() { kept_draft.finish(@held) }

pub fn note_failed_save(id: Str) {
  @failed_id = id
  @held = @held.after_failed_save()
}
