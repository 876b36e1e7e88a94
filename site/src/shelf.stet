// My desks, which the browser keeps. Each is stored under its own id, so neither damage nor another
// tab's save can touch the others.
import page
import ./rules/levels { Level }
import ./rules/link { Parcel }

pub const id_prefix = "my/"

// What the browser wouldn't take lasts as long as the page does.
var unsaved = Map<Text, Level>()

// Ids sort in the order that they were made.
pub fn new_id() -> Text { "{id_prefix}{Clock.now().ms().zero_pad(14)}-{page.uuid()}" }

fn level_of(id: Str, parcel: Parcel, par: Int) -> Level {
  Level { title: parcel.title, note: "", par, source: :made(id, parcel.design) }
}

// This is none if the desk is damaged, or has been deleted.
pub fn find(id: Str) -> Level? {
  if @unsaved.get(id) is some(level) { return level }
  (parcel, par) = link.read_with_par(try Storage.get(:local, id)) catch _ { return none }
  level_of(id, parcel, par)
}

pub fn desks() -> List<Level> {
  stored = Storage.keys(:local).filter(key => key.starts_with(id_prefix) and not @unsaved.has(key))
  (stored + @unsaved.keys()).sorted().filter_map(id => find(id))
}

// If the browser won't take it, any older version stays there, and comes back after a reload.
pub fn save(id: Str, parcel: Parcel, par: Int) -> Level {
  level = level_of(id, parcel, par)
  if Storage.set(:local, id, link.written_with_par(parcel, u32(par))) {
    _ = @unsaved.swap_remove(id)
  } else {
    @unsaved[id] = level
  }

  level
}

pub fn remove(id: Str) {
  _ = Storage.set(:local, id, none)
  _ = @unsaved.swap_remove(id)
}

pub fn is_unsaved(level: Level) -> Bool { level.id() is some(id) and @unsaved.has(id) }
