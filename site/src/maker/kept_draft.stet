// The draft as the browser keeps it. A tab holds its own for a reload, and the browser has the one
// that was last changed, for every tab.
import crc { crc32 }
import json { Json }
import page
import ../journeys { store }
import ../rules/design { Design }
import ../rules/lineage { Lineage }
import ../rules/link
import ../rules/trials { Trials }
import ../shelf

// The title is whatever has been typed. A draft has an id if it's to replace one of My desks. It's
// borrowed if other tabs made all of its changes.
pub data Draft {
  title: Text,
  design: Design,
  id: Text? = none,
  is_changed: Bool = false,
  trials: Trials = Trials {},
  lineage: Lineage = Lineage {},
  is_borrowed: Bool = false,
}

pub fn Draft.is_worth_keeping(self) -> Bool { @is_changed or not @trials.is_empty() }

data Kept {
  title: Text,
  layout: Text,
  id: Text?,
  is_changed: Bool,
  bests: Map<Text, Int> = Map(),
  changes: Map<Text, Int>? = none,
  is_borrowed: Bool = false,
}

Kept is Json { is_saved = true }

// The changes that have gone into My desks, which another tab may still hold as a draft.
data Finished { changes: Map<Text, Int> }
Finished is Json { is_saved = true }

pub const draft_key = "draft"
const finished_key = "draft/finished"
const open_key = "making"

fn written(draft: Draft) -> Text {
  layout = link.written_design(draft.design)
  json.encode(Kept {
    title: draft.title,
    layout,
    id: draft.id,
    is_changed: draft.is_changed,
    bests: draft.trials.fewest_foldings,
    changes: draft.lineage.changes_by_run,
    is_borrowed: draft.is_borrowed,
  })
}

fn read(text: Str) -> Draft? {
  kept = try json.try_decode<Kept>(text)
  design = link.read_design(kept.layout) catch _ { return none }
  if kept.id is some(id) and not id.starts_with(shelf.id_prefix) { return none }

  // An earlier version counted no changes, so its draft is a run that's named after its text.
  changes_by_run = kept.changes else Map.of([text], it => ("{crc32(0, it)}", 1))
  Draft {
    title: kept.title,
    design,
    id: kept.id,
    is_changed: kept.is_changed,
    trials: Trials { fewest_foldings: kept.bests },
    lineage: Lineage { changes_by_run },
    is_borrowed: kept.is_borrowed,
  }
}

// This is none if there's no draft, or it's damaged.
fn find(area: page.StorageArea) -> Draft? { read(try Storage.get(area, draft_key)) }

fn finished() -> Lineage {
  record = json.try_decode<Finished>(Storage.get(:local, finished_key) else "")
  Lineage { changes_by_run: record?.changes else Map() }
}

// The browser's draft, if that's this tab's own, carried further.
fn carried_on(held: Draft, latest: Draft?) -> Draft? {
  later = try latest
  if later.lineage == held.lineage or not later.lineage.follows(held.lineage) { return none }
  Draft { ..later, is_borrowed: held.is_borrowed }
}

fn chosen(held: Draft, latest: Draft?, saved: Lineage) -> Draft? {
  // A tab never loses sight of its own unsaved work.
  claim if held.is_worth_keeping() and not held.is_borrowed and not saved.follows(held.lineage) {
    result is some(next)
      and not next.is_borrowed
      and (next == held or next.lineage.follows(held.lineage))
  }

  // The browser's draft is offered unless the tab has work of its own that it lacks.
  claim if latest is some(kept) {
    result is some(next)
      and (Draft { ..next, is_borrowed: kept.is_borrowed } == kept
        or next == held
          and not held.is_borrowed
          and held.is_worth_keeping()
          and (kept.lineage == held.lineage or not kept.lineage.follows(held.lineage)))
  }

  if carried_on(held, latest) is some(later) { return later }
  if held.is_worth_keeping() and not held.is_borrowed and not saved.follows(held.lineage) {
    return held
  }

  Draft { ..(try latest), is_borrowed: true }
}

// The draft that a tab which holds this one should go on with.
pub fn offered(held: Draft) -> Draft? {
  claim Storage.set never called

  chosen(held, find(:local), finished())
}

// What this tab held before a reload, with any later work on it.
pub fn resume() -> Draft? {
  claim before Storage.set(area, _, _) { area == :session }

  held = try find(:session)
  later = carried_on(held, find(:local)) else return held
  _ = Storage.set(:session, draft_key, written(later))
  later
}

// Makes it this tab's draft, and leaves the browser's alone. Returns false if it wouldn't go in.
pub fn hold(draft: Draft) -> Bool {
  claim before Storage.set(area, _, _) { area == :session }

  store(:session, draft_key, written(draft))
}

// Keeps a draft that has just been changed. If the browser won't take it, this returns false, and
// what's there stays.
pub fn keep(draft: Draft) -> Bool {
  is_held = Storage.set(:session, draft_key, written(draft))
  if draft.is_worth_keeping() {
    return Storage.set(:local, draft_key, written(draft)) and is_held
  }

  discard(draft)
  is_held
}

// The browser's draft goes only if it has no change that this one lacks.
pub fn discard(draft: Draft) {
  if find(:local) is some(latest) and draft.lineage.follows(latest.lineage) {
    _ = Storage.set(:local, draft_key, none)
  }
}

// It has become one of My desks, so no tab need offer it, or an earlier version of it.
pub fn finish(draft: Draft) {
  discard(draft)
  changes = finished().joined(draft.lineage).changes_by_run
  _ = Storage.set(:local, finished_key, json.encode(Finished { changes }))
}

pub fn was_open() -> Bool {
  Storage.get(:session, open_key) is not none and find(:session) is not none
}

pub fn note_open(is_open: Bool) {
  _ = Storage.set(:session, open_key, if is_open { "yes" } else { none })
}

pub proof fn a_draft_comes_back_with_its_trials(draft: Draft) {
  require draft.id?.starts_with(shelf.id_prefix) else true
  claim read(written(draft)) == draft

  link.a_design_comes_back(draft.design)
}
