// Hints, which are worked out from wherever the ant has got to.
import ./game { Bite, Game }
import ./solver { Effort }
import ./words

// A nudge gives a bite's direction and length, and the answer gives its word. That's withheld if
// its letters spell nothing but rude words. A hint is unsure if the search had to give up.
pub type Hint = nudge(Bite) | answer(Bite) | withheld(Bite) | go_back(bites: Int) | unsure

// `given` is the last hint for this same position.
pub fn next_hint(start: Game, game: Game, given: Hint?, allowed: Effort = solver.patience) -> Hint {
  claim if result is :answer(bite) { not words.is_rude(bite.word) }

  if given is some(:nudge(bite) | :answer(bite) | :withheld(bite)) {
    word = words.polite_spelling(bite.word) else return :withheld(bite)
    return :answer(Bite { ..bite, word })
  }

  var effort = allowed
  first_hint(start, game, edit effort) catch _ { :unsure }
}

fn first_hint(start: Game, game: Game, edit effort: Effort) -> Hint {
  if solver.suggest(game, edit effort) is some(bite) {
    :nudge(bite)
  } else {
    :go_back(bites_astray(start, game, edit effort))
  }
}

// How many bites have been taken since there was last a way home. There's always one at the start.
fn bites_astray(start: Game, game: Game, edit effort: Effort) -> Int {
  for kept in reverse 1..game.bites.size {
    earlier = start.after(game.bites[..kept]) else panic("a game's own bites were refused")
    if solver.search(earlier, :whole_list, edit effort) is not none {
      return game.bites.size - kept
    }
  }

  game.bites.size
}

// Whether fewer bites would get home than a level's maker took.
pub type Shortcut = found(bites: Int) | impossible | unsure

pub fn shortcut(start: Game, par: Int, allowed: Effort = solver.patience) -> Shortcut {
  var effort = allowed
  route = solver.search(start, :whole_list, edit effort, limit: par - 1) catch _ { return :unsure }
  if route is some(bites) { :found(bites.size) } else { :impossible }
}
