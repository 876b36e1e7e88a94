// My desks, which the browser keeps. Each is stored under its own id, so neither damage nor another
// tab's save can touch the others.
import page
import ./rules/levels { Level }
import ./rules/link { Parcel }

pub const id_prefix = "my/"

// What the browser wouldn't take lasts as long as the page does.
var unsaved = Map<Text, Level>()

// Ids sort in the order that they were made.
pub fn new_id() -> Text { "{id_prefix}{Clock.now().ms().zero_pad(14)}-{page.uuid()}" }

pub fn level_of(id: Str, parcel: Parcel, par: Int) -> Level {
  Level { title: parcel.title, note: "", par, source: :made(id, parcel.design) }
}

// This is none if the desk is damaged, or has been deleted.
pub fn find(id: Str) -> Level? { @unsaved.get(id) else stored(id) }

// The version that a reload would find.
pub fn stored(id: Str) -> Level? {
  (parcel, par) = link.read_with_par(try Storage.get(:local, id)) catch _ { return none }
  level_of(id, parcel, par)
}

// The stored version of a desk, and then any that couldn't be saved in its place.
pub fn versions(id: Str) -> List<Level> { [stored(id), @unsaved.get(id)].filter_map(it => it) }

pub fn desks() -> List<Level> {
  ids = Storage.keys(:local).filter(key => key.starts_with(id_prefix) and not @unsaved.has(key))
  (ids + @unsaved.keys()).sorted().filter_map(id => find(id))
}

// If the browser won't take it, any older version stays there, and comes back after a reload.
pub fn save(id: Str, parcel: Parcel, par: Int) -> Level {
  level = level_of(id, parcel, par)
  if Storage.set(:local, id, link.written_with_par(parcel, u32(par))) {
    _ = @unsaved.swap_remove(id)
  } else {
    hold(id, level)
  }

  level
}

// Lists it until a reload, without trying to store it.
pub fn hold(id: Str, level: Level) { @unsaved[id] = level }

pub fn remove(id: Str) {
  _ = Storage.set(:local, id, none)
  _ = @unsaved.swap_remove(id)
}

pub fn is_unsaved(level: Level) -> Bool { level.id() is some(id) and @unsaved.has(id) }
