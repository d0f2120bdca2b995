// The levels that are under way, and the one that was last open, which are kept in the browser.
import ./levels/campaign
import ./levels/daily
import ./rules/attempt { Attempt }
import ./rules/level { Level }
import ./shelf
import ./store

// Each level has a key of its own, so that no save, and no damage, reaches another level.
const attempt_prefix = "attempt/"
const last_open_key = "last open"
const drawing_key = "drawing"

pub fn attempt_on(puzzle: Level) -> Attempt {
  attempt.resume(puzzle, store.get(attempt_prefix + puzzle.id))
}

pub fn save(puzzle: Level, latest: Attempt) {
  store.set(attempt_prefix + puzzle.id, latest.kept_text())
}

pub fn forget(id: Str) { store.set(attempt_prefix + id, none) }

// The ids of the levels that have something to come back to.
pub fn under_way() -> List<Text> {
  store.names_under(attempt_prefix)
    .filter(id => level_for(id) is some(puzzle) and attempt_on(puzzle).is_under_way())
}

// A tab remembers its own level, and a new tab takes the one that was last open in any.
pub fn last_open() -> Level? {
  level_for(try (Storage.get(:session, last_open_key) else Storage.get(:local, last_open_key)))
}

// Pass none once the ant is home. That's stored as an empty id, so that this tab doesn't fall
// back on another's level. If the browser refuses, a reload just opens a different level.
pub fn set_last_open(id: Str?) {
  _ = Storage.set(:session, last_open_key, id else "")
  _ = Storage.set(:local, last_open_key, id else "")
}

// This is only for a reload. A new tab opens a level.
pub fn was_drawing() -> Bool { Storage.get(:session, drawing_key) is not none }

pub fn set_drawing(is_drawing: Bool) {
  _ = Storage.set(:session, drawing_key, if is_drawing { "yes" } else { none })
}

fn level_for(id: Str) -> Level? {
  if shelf.find(id) is some(shared) { return shared.level }
  if daily.day_of(id) is some(day) { return daily.level_on(day) }
  campaign.levels.first_where(puzzle => puzzle.name == id)?.checked()
}
