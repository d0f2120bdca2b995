// The levels that the player has made, or opened by a link, which are kept in the browser.
import json { Json }
import storage
import ./rules/board { Board }
import ./rules/link
import ./rules/made { Made }
import ./store

// Each level has a key of its own, so that no save, and no damage, reaches another level.
const prefix = "made/"

// A level is kept as its link, so it's checked again as it's read. A later one has a higher number.
data Entry { number: Size, link: Text }
Entry is Json { is_saved = true }

// The newest comes first.
pub var levels = load()

live other_tabs = storage.watch(prefix, on.outside_change: @levels = load())

fn entry_for(id: Str) -> Entry? { json.try_decode<Entry>(try store.get(prefix + id)) }

fn numbered_level(id: Str) -> (Int, Made)? {
  entry = try entry_for(id)
  shared = try link.read(entry.link)
  if shared.level.id == id { (entry.number, shared) } else { none }
}

fn load() -> List<Made> {
  found = store.names_under(prefix).filter_map(id => numbered_level(id))
  found.sorted_by(((number, _)) => -number).map(((_, shared)) => shared)
}

// This asks the browser, in case another tab has only just removed the level.
pub fn has(drawn: Board) -> Bool { numbered_level(made.id_of(drawn)) is not none }

pub fn find(id: Str) -> Made? { @levels.first_where(shared => shared.level.id == id) }

// This takes the place of any level with the same board.
pub fn add(shared: Made) {
  newest = store.names_under(prefix).filter_map(id => entry_for(id)?.number).max() else 0
  entry = Entry { number: newest + 1, link: link.write(shared) }
  store.set(prefix + shared.level.id, json.encode(entry))
  @levels = load()
}

pub fn remove(id: Str) {
  store.set(prefix + id, none)
  @levels = load()
}
