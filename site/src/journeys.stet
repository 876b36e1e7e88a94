// The journeys that are under way, and the desk that's being played, which the browser keeps. Each
// desk has a key of its own, so neither damage nor a tab on another desk can touch its journey.
import ./rules/diary
import ./rules/journey { Journey }
import ./rules/levels { Level, levels }
import ./rules/route { Route }
import ./shelf
import ./storing { store_or_remove }

pub const key_prefix = "journey/"

// It holds the title of one of the twelve, or the id of one of My desks, or is blank after a
// delivery. A tab has its own for a reload, and the browser has one for a new tab.
const desk_key = "desk"

// What the browser wouldn't take lasts as long as the page does.
var unsaved = Map<Text, Text>()

fn key_of(level: Level) -> Text { "{key_prefix}{level.key()}" }

pub fn left_on(level: Level) -> Route {
  text = @unsaved.get(key_of(level)) else Storage.get(:local, key_of(level)) else ""
  diary.resumed(Journey(level.desk()), text)
}

pub fn is_under_way(level: Level) -> Bool { not left_on(level).steps.is_empty() }

pub fn keep(level: Level, route: Route) {
  proved require not level.is_trial()

  text = diary.written(route)
  if store_or_remove(:local, key_of(level), text) {
    _ = @unsaved.swap_remove(key_of(level))
  } else {
    @unsaved[key_of(level)] = text
  }

  if route.end.is_delivered() { note_in_play("") } else { note_desk(level) }
}

pub fn forget(level: Level) {
  _ = Storage.set(:local, key_of(level), none)
  _ = @unsaved.swap_remove(key_of(level))
}

pub fn note_desk(level: Level) { note_in_play(level.id() else level.title) }

fn note_in_play(name: Str) {
  _ = store_or_remove(:session, desk_key, name)
  _ = store_or_remove(:local, desk_key, name)
}

pub fn desk_being_played() -> Level? {
  name = noted_desk()
  levels.first_where(level => level.title == name) else shelf.find(name)
}

fn noted_desk() -> Text {
  Storage.get(:session, desk_key) else Storage.get(:local, desk_key) else ""
}

// Even before its first move, a tab doesn't follow another to its desk.
task hold_desk { _ = store_or_remove(:session, desk_key, noted_desk()) }
