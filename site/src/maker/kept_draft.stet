// The draft as the browser keeps it. A tab has its own for a reload, and the browser has the one
// that was last changed, for a new tab.
import json { Json }
import ../journeys { store }
import ../rules/design { Design }
import ../rules/link
import ../rules/trials { Trials }
import ../shelf

// The title is whatever has been typed. A draft has an id if it's to replace one of My desks.
pub data Draft {
  title: Text,
  design: Design,
  id: Text? = none,
  is_changed: Bool = false,
  trials: Trials = Trials {},
}

pub fn Draft.is_worth_keeping(self) -> Bool { @is_changed or not @trials.is_empty() }

data Kept { title: Text, layout: Text, id: Text?, is_changed: Bool, bests: Map<Text, Int> = Map() }
Kept is Json { is_saved = true }

const draft_key = "draft"
const open_key = "making"

fn written(draft: Draft) -> Text {
  layout = link.written_design(draft.design)
  json.encode(Kept {
    title: draft.title,
    layout,
    id: draft.id,
    is_changed: draft.is_changed,
    bests: draft.trials.fewest_foldings,
  })
}

fn read(text: Str) -> Draft? {
  kept = try json.try_decode<Kept>(text)
  design = link.read_design(kept.layout) catch _ { return none }
  if kept.id is some(id) and not id.starts_with(shelf.id_prefix) { return none }
  trials = Trials { fewest_foldings: kept.bests }
  Draft { title: kept.title, design, id: kept.id, is_changed: kept.is_changed, trials }
}

// This is none if there's no draft, or it's damaged.
pub fn find() -> Draft? {
  read(try (Storage.get(:session, draft_key) else Storage.get(:local, draft_key)))
}

// Returns false if the browser wouldn't take it.
pub fn keep(draft: Draft, in_place_of: Draft) -> Bool {
  is_kept = store(:session, draft_key, written(draft))
  if draft.is_worth_keeping() { return store(:local, draft_key, written(draft)) and is_kept }

  // The texts can't be compared, since an earlier version wrote the same draft differently.
  if Storage.get(:local, draft_key) is some(text) and read(text) == in_place_of {
    _ = Storage.set(:local, draft_key, none)
  }

  is_kept
}

// If the browser won't take it, what's there stays, since a trial mustn't cost its maker the draft.
pub fn keep_after_trial(draft: Draft) -> Bool {
  is_kept = Storage.set(:session, draft_key, written(draft))
  Storage.set(:local, draft_key, written(draft)) and is_kept
}

pub fn was_open() -> Bool {
  Storage.get(:session, open_key) is not none and find() is not none
}

pub fn note_open(is_open: Bool) {
  _ = Storage.set(:session, open_key, if is_open { "yes" } else { none })
}

pub proof fn a_draft_comes_back_with_its_trials(draft: Draft) {
  require draft.id?.starts_with(shelf.id_prefix) else true
  claim read(written(draft)) == draft

  link.a_design_comes_back(draft.design)
}
