// The player's best results, which the browser keeps.
import json { Json }
import storage
import ./rules/best { after_delivery, believed }
import ./rules/levels { Level, levels }

// These are kept by each desk's key, so that the desks can be put in another order.
data Records { fewest_foldings: Map<Text, Int> = Map() }
Records is Json

live saved = storage.slot("records", Records {})

pub live total_stars = levels.sum(level => stars_on(level))

pub fn best_on(level: Level) -> Int? {
  claim if result is some(best) { best >= level.par }

  believed(@saved.value.fewest_foldings.get(level.key()), level.par)
}

pub fn stars_on(level: Level) -> Int { best_on(level).map(best => level.stars_for(best)) else 0 }

pub fn first_undelivered() -> Level? { levels.first_where(level => best_on(level) is none) }

// Returns false if the browser wouldn't take it.
pub fn note_delivery(level: Level, foldings: Int) -> ignorable Bool {
  proved require not level.is_trial()

  (key, par) = (level.key(), level.par)
  @saved.change(
    it => it.fewest_foldings[key] = after_delivery(it.fewest_foldings.get(key), foldings, par)
  )
  not @saved.has_failed
}

pub fn put_back(level: Level, earlier: Int?) {
  best = earlier else return forget(level)
  key = level.key()
  if best_on(level) != best { @saved.change(it => it.fewest_foldings[key] = best) }
}

pub fn forget(level: Level) {
  key = level.key()
  if @saved.value.fewest_foldings.has(key) {
    @saved.change(it => { _ = it.fewest_foldings.swap_remove(key) })
  }
}
