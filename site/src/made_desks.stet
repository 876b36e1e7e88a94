// Adds, saves and deletes My desks. A desk's journey and best result last just as long as some
// version of it has their design.
import ./game
import ./journeys
import ./records
import ./rules/levels { Level }
import ./rules/link { Parcel }
import ./shelf { Entry }

// Adds a desk that has come by link.
pub fn add(parcel: Parcel, par: Int) -> Level {
  entry = Entry { id: shelf.new_id(), parcel, par }
  if not shelf.store(entry) { shelf.list_unsaved(entry) }
  entry.level()
}

// Saves a desk and starts it. Returns false if the browser wouldn't take it, and then any stored
// version is just as it was.
pub fn save(entry: Entry, best_trial: Int?) -> Bool {
  desk = entry.level()
  before = shelf.versions(entry.id)

  // It may have had this design once before, and another tab may have played on since.
  forget_unless_among(desk, before)
  is_saved = store_with_best(entry, best_trial)
  if not is_saved { shelf.list_unsaved(entry) }
  for replaced in before { forget_unless_among(replaced, shelf.versions(entry.id)) }
  game.start(desk)
  is_saved
}

// There may be room for only one of the two. The best goes in first, as that can be taken back.
fn store_with_best(entry: Entry, best_trial: Int?) -> Bool {
  desk = entry.level()
  earlier_best = records.best_on(desk)
  has_room = (best_trial else earlier_best).map(best => records.note_delivery(desk, best)) else true
  if has_room and shelf.store(entry) { return true }

  // A Save that fails leaves the stored version's best as it was. A new design keeps its own.
  if shelf.stored(entry.id)?.key() == desk.key() { records.put_back(desk, earlier_best) }
  false
}

pub fn delete(doomed: Level) {
  id = doomed.id() else return
  for version in shelf.versions(id) + [doomed] { forget(version) }
  shelf.remove(id)
  if game.chosen.id() == id { game.leave_chosen() }
}

fn forget_unless_among(desk: Level, versions: [Level]) {
  if not versions.any(version => version.key() == desk.key()) { forget(desk) }
}

fn forget(desk: Level) {
  journeys.forget(desk)
  records.forget(desk)
}
