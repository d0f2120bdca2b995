// The player's stars, which are kept in the browser.
import storage
import ./levels/campaign
import ./levels/written { WrittenLevel }
import ./rules/level { Level }
import ./rules/score { Scores, Stars }

live saved = storage.slot("stars", Scores {})

pub live total_stars = campaign.levels.sum(puzzle => stars(puzzle.name))

pub fn stars(id: Str) -> Stars { @saved.value.stars(id) }

pub fn record(puzzle: Level, earned: Stars) { @saved.change(it => it.record(puzzle.id, earned)) }

pub fn forget(id: Str) { @saved.change(it => it.forget(id)) }

pub fn first_unfinished() -> WrittenLevel? {
  campaign.levels.first_where(puzzle => stars(puzzle.name) == 0)
}
