// Hints, which are worked out from wherever the ant has got to.
import ./game { Bite, Game }
import ./solver
import ./words

// A nudge gives a bite's direction and length, and the answer gives its word. That's withheld if
// its letters spell nothing but rude words.
pub type Hint = nudge(Bite) | answer(Bite) | withheld(Bite) | go_back(bites: Int)

// `given` is the last hint for this same position.
pub fn next_hint(start: Game, game: Game, given: Hint?) -> Hint {
  claim if result is :answer(bite) { not words.is_rude(bite.word) }

  if given is some(:nudge(bite) | :answer(bite) | :withheld(bite)) {
    word = words.polite_spelling(bite.word) else return :withheld(bite)
    return :answer(Bite { ..bite, word })
  }

  if solver.suggest(game) is some(bite) {
    :nudge(bite)
  } else {
    :go_back(bites_astray(start, game))
  }
}

// How many bites have been taken since there was last a way home. There's always one at the start.
fn bites_astray(start: Game, game: Game) -> Int {
  for kept in reverse 1..game.bites.size {
    earlier = start.after(game.bites[..kept]) else panic("a game's own bites were refused")
    if solver.shortest_route(earlier, :whole_list) is not none { return game.bites.size - kept }
  }

  game.bites.size
}
