// The draft as the browser keeps it. A tab holds its own for a reload, and the browser has the one
// that was last changed, for every tab.
import crc { crc32 }
import json { Json }
import page
import ../rules/drafts { Draft }
import ../rules/holding { Holding, carried_on, chosen }
import ../rules/lineage { Lineage }
import ../rules/link
import ../rules/trials { Trials }
import ../shelf
import ../storing { store_or_remove }

// Browsers already hold these names. `layout` is the design, and `is_changed` is `needs_saving`.
data Kept {
  title: Text,
  layout: Text,
  id: Text?,
  is_changed: Bool,
  bests: Map<Text, Int> = Map(),
  changes: Map<Text, Int>? = none,
  is_borrowed: Bool = false,
}

Kept is Json { is_saved = true }

// The changes that have gone into My desks, which another tab may still hold as a draft.
data Finished { changes: Map<Text, Int> }
Finished is Json { is_saved = true }

pub const draft_key = "draft"
const finished_key = "draft/finished"
const open_key = "making"

fn written(held: Holding) -> Text {
  draft = held.draft
  json.encode(Kept {
    title: draft.title,
    layout: link.written_design(draft.design),
    id: draft.id,
    is_changed: draft.needs_saving,
    bests: draft.trials.fewest_foldings,
    changes: held.lineage.changes_by_run,
    is_borrowed: held.is_borrowed,
  })
}

fn read(text: Str) -> Holding? {
  kept = try json.try_decode<Kept>(text)
  design = link.read_design(kept.layout) catch _ { return none }
  if kept.id is some(id) and not id.starts_with(shelf.id_prefix) { return none }

  // An earlier version counted no changes, so its draft is a run that's named after its text.
  changes_by_run = kept.changes else Map.of([text], it => ("{crc32(0, it)}", 1))
  Holding {
    draft: Draft {
      title: kept.title,
      design,
      id: kept.id,
      needs_saving: kept.is_changed,
      trials: Trials { fewest_foldings: kept.bests },
    },
    lineage: Lineage { changes_by_run },
    is_borrowed: kept.is_borrowed,
  }
}

// This is none if there's no draft, or it's damaged.
fn find(area: page.StorageArea) -> Holding? { read(try Storage.get(area, draft_key)) }

fn finished() -> Lineage {
  record = json.try_decode<Finished>(Storage.get(:local, finished_key) else "")
  Lineage { changes_by_run: record?.changes else Map() }
}

// The draft that a tab which holds this one should go on with.
pub fn offered(held: Holding) -> Holding? {
  claim Storage.set never called

  chosen(held, find(:local), finished())
}

// What this tab held before a reload, with any later work on it.
pub fn resume() -> Holding? {
  claim before Storage.set(area, _, _) { area == :session }

  held = try find(:session)
  later = carried_on(held, find(:local)) else return held
  _ = Storage.set(:session, draft_key, written(later))
  later
}

// Makes it this tab's draft, and leaves the browser's alone. Returns false if it wouldn't go in.
// The old text is removed even then. It may be of a draft that has just been saved or discarded,
// which a reload mustn't bring back.
pub fn hold(held: Holding) -> Bool {
  claim before Storage.set(area, _, _) { area == :session }

  store_or_remove(:session, draft_key, written(held))
}

// Keeps a draft that has just been changed. Returns false if the browser won't take it. Unlike
// `hold`, this then leaves the old texts, since they're unsaved work that a reload should still
// find.
pub fn keep(held: Holding) -> Bool {
  is_held = Storage.set(:session, draft_key, written(held))
  if held.draft.is_worth_keeping() {
    return Storage.set(:local, draft_key, written(held)) and is_held
  }

  discard(held)
  is_held
}

// The browser's draft goes only if it has no change that this one lacks.
pub fn discard(held: Holding) {
  if find(:local) is some(latest) and held.lineage.follows(latest.lineage) {
    _ = Storage.set(:local, draft_key, none)
  }
}

// It has become one of My desks, so no tab need offer it, or an earlier version of it.
pub fn finish(held: Holding) {
  discard(held)
  changes = finished().joined(held.lineage).changes_by_run
  _ = Storage.set(:local, finished_key, json.encode(Finished { changes }))
}

pub fn was_open() -> Bool {
  Storage.get(:session, open_key) is not none and find(:session) is not none
}

pub fn note_open(is_open: Bool) {
  _ = Storage.set(:session, open_key, if is_open { "yes" } else { none })
}

pub proof fn a_draft_comes_back_with_its_trials(held: Holding) {
  require held.draft.id?.starts_with(shelf.id_prefix) else true
  claim read(written(held)) == held

  link.a_design_comes_back(held.draft.design)
}
