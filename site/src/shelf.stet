// My desks, which the browser keeps. Each is stored under its own id, so neither damage nor another
// tab's save can touch the others.
import page
import ./rules/levels { Level }
import ./rules/link { Parcel }

pub const id_prefix = "my/"

// One of My desks, as it's stored.
pub data Entry { id: Text, parcel: Parcel, par: Int }

pub fn Entry.level(self) -> Level {
  Level { title: @parcel.title, note: "", par: @par, source: :made(@id, @parcel.design) }
}

// What the browser wouldn't take lasts as long as the page does.
var unsaved = Map<Text, Level>()

// Ids sort in the order that they were made.
pub fn new_id() -> Text { "{id_prefix}{Clock.now().ms().zero_pad(14)}-{page.uuid()}" }

// This is none if the desk is damaged, or has been deleted.
pub fn find(id: Str) -> Level? { @unsaved.get(id) else stored(id) }

// The version that a reload would find.
pub fn stored(id: Str) -> Level? {
  (parcel, par) = link.read_with_par(try Storage.get(:local, id)) catch _ { return none }
  Entry { id, parcel, par }.level()
}

// The stored version of a desk, and then any that couldn't be saved in its place.
pub fn versions(id: Str) -> List<Level> { [stored(id), @unsaved.get(id)].filter_map(it => it) }

pub fn desks() -> List<Level> {
  ids = Storage.keys(:local).filter(key => key.starts_with(id_prefix) and not @unsaved.has(key))
  (ids + @unsaved.keys()).sorted().filter_map(id => find(id))
}

// Returns false if the browser won't take it. Any older version then stays there.
pub fn store(entry: Entry) -> Bool {
  is_stored = Storage.set(:local, entry.id, link.written_with_par(entry.parcel, u32(entry.par)))
  if is_stored { _ = @unsaved.swap_remove(entry.id) }
  is_stored
}

// Lists a desk that couldn't be stored, until a reload.
pub fn list_unsaved(entry: Entry) { @unsaved[entry.id] = entry.level() }

pub fn remove(id: Str) {
  _ = Storage.set(:local, id, none)
  _ = @unsaved.swap_remove(id)
}

pub fn is_unsaved(level: Level) -> Bool { level.id() is some(id) and @unsaved.has(id) }
