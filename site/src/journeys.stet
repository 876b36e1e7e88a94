// The journeys that are under way, and the desk that's being played, which the browser keeps. Each
// desk has a key of its own, so neither damage nor a tab on another desk can touch its journey.
import page
import ./rules/diary
import ./rules/journey { Journey }
import ./rules/levels { Level, levels }
import ./rules/route { Route }

pub const key_prefix = "journey/"

// It holds a desk's title, or is blank after a delivery. A tab has its own for a reload, and the
// browser has one for a new tab.
const desk_key = "desk"

// What the browser wouldn't take lasts as long as the page does.
var unsaved = Map<Text, Text>()

fn key_of(level: Level) -> Text { "{key_prefix}{level.title}" }

pub fn left_on(level: Level) -> Route {
  text = @unsaved.get(key_of(level)) else Storage.get(:local, key_of(level)) else ""
  diary.resumed(Journey(level.desk()), text)
}

pub fn desks_under_way() -> List<Level> {
  levels.filter(level => not left_on(level).steps.is_empty())
}

pub fn keep(level: Level, route: Route) {
  text = diary.written(route)
  if store(:local, key_of(level), text) {
    _ = @unsaved.swap_remove(key_of(level))
  } else {
    @unsaved[key_of(level)] = text
  }

  note_desk(if route.end.is_delivered() { "" } else { level.title })
}

pub fn note_desk(title: Str) {
  _ = store(:session, desk_key, title)
  _ = store(:local, desk_key, title)
}

pub fn desk_being_played() -> Int? {
  title = noted_desk()
  levels.find_where(level => level.title == title)
}

fn noted_desk() -> Text {
  Storage.get(:session, desk_key) else Storage.get(:local, desk_key) else ""
}

// Even before its first move, a tab doesn't follow another to its desk.
task hold_desk { _ = store(:session, desk_key, noted_desk()) }

// If the new text won't go in, the old is removed, so that it can't come back as the latest.
fn store(area: page.StorageArea, key: Str, text: Str) -> Bool {
  is_stored = Storage.set(area, key, text)
  if not is_stored { _ = Storage.set(area, key, none) }
  is_stored
}
