// The levels that are under way, and the one that was last open, which are kept in the browser.
import ./levels/campaign
import ./levels/daily
import ./rules/attempt { Attempt }
import ./rules/level { Level }

// Each level has a key of its own, so that no save, and no damage, reaches another level.
const attempt_prefix = "attempt/"
const last_open_key = "last open"

// What the browser refused to store, by the level's name. It lasts until a reload.
var unsaved = Map<Text, Text?>()

pub live has_unsaved = @unsaved.any((_, text) => text is not none)

pub fn attempt_on(puzzle: Level) -> Attempt {
  text = @unsaved.get(puzzle.name) else Storage.get(:local, attempt_prefix + puzzle.name)
  attempt.resume(puzzle, text)
}

pub fn save(puzzle: Level, latest: Attempt) {
  text = latest.kept_text()
  if Storage.set(:local, attempt_prefix + puzzle.name, text) {
    _ = @unsaved.swap_remove(puzzle.name)
  } else {
    @unsaved[puzzle.name] = text
  }
}

// The names of the levels that have something to come back to.
pub fn under_way() -> List<Text> {
  var names = Set.of(@unsaved.keys())
  for key in Storage.keys(:local) {
    if key.strip_prefix(attempt_prefix) is some(name) { names.add(name) }
  }

  var found = List<Text>()
  for name in names {
    if level_named(name) is some(puzzle) and attempt_on(puzzle).is_under_way() { found.push(name) }
  }

  found
}

// A tab remembers its own level, and a new tab takes the one that was last open in any.
pub fn last_open() -> Level? {
  level_named(try (Storage.get(:session, last_open_key) else Storage.get(:local, last_open_key)))
}

// Pass none once the ant is home. That's stored as an empty name, so that this tab doesn't fall
// back on another's level. If the browser refuses, a reload just opens a different level.
pub fn set_last_open(name: Str?) {
  _ = Storage.set(:session, last_open_key, name else "")
  _ = Storage.set(:local, last_open_key, name else "")
}

fn level_named(name: Str) -> Level? {
  if daily.day_of(name) is some(day) { return daily.level_on(day) }
  campaign.levels.first_where(puzzle => puzzle.name == name)?.checked()
}
