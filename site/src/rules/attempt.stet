// The player's bites and hints on a level, and the text that they're kept as. That has the bites
// and not where they led, so whatever it says, the ant only gets anywhere by the rules.
import json { Json }
import ./game { Bite, Game }
import ./level { Level }
import ./tally { Tally }

pub data Attempt { game: Game, hints: Tally }

data Kept { bites: List<Bite>, hints: Tally }
Kept is Json { is_saved = true }

// An attempt that has got home is over, so there's nothing to come back to.
pub fn Attempt.is_under_way(self) -> Bool {
  not @game.is_won() and (@game.bites.size > 0 or @hints.size() > 0)
}

// Returns none if there's nothing to keep.
pub fn Attempt.kept_text(self) -> Text? {
  if @is_under_way() { json.encode(Kept { bites: @game.bites, hints: @hints }) } else { none }
}

// Starts afresh unless the text can be read, and its bites can be played and stop short of home.
pub fn resume(level: Level, text: Str?) -> Attempt {
  // Whatever the text says, the game is one that its own bites lead to.
  claim result.game == level.start
    or level.start.after(result.game.bites[level.start.bites.size..]) == result.game

  if text is some(written)
      and json.try_decode<Kept>(written) is some(kept)
      and level.start.after(kept.bites) is some(game)
      and not game.is_won() {
    return Attempt { game, hints: kept.hints }
  }

  Attempt { game: level.start, hints: Tally() }
}

// A level comes back just as the player's own bites left it, and with every hint. Once the ant is
// home, it begins with neither.
pub proof fn comes_back(level: Level, route: [Bite], left: Attempt) {
  require level.start.bites.is_empty(), level.start.after(route) == left.game

  spec back = resume(level, left.kept_text())
  claim if not left.game.is_won() { back == left }
  claim if left.game.is_won() { back.game == level.start and back.hints.size() == 0 }
}

// The game as it was before its last bite.
pub fn undo(start: Game, game: Game) -> Game {
  require not game.bites.is_empty()

  start.after(game.bites[..game.bites.size - 1]) else panic("a game's own bites were refused")
}

// Undo gives back just the game that the last bite was taken in.
pub proof fn undoes(start: Game, route: [Bite], before: Game, bite: Bite, after: Game) {
  require start.bites.is_empty(), start.after(route) == before
  require before.after([bite]) == after
  claim undo(start, after) == before
}
