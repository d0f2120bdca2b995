// A bite that the player is still putting together, and the preview of its landing.
import ./game { Bite, Game, Hazard }
import ./grid { Direction, Spot }
import ./words

// Each pick is a letter's distance from the ant, so the nearest is 1. They're in spelling order.
pub data Aim { facing: Direction, picks: List<Int> = [] }

// A level opens with the ant facing the most letters, which says nothing about the way home.
pub fn Aim.opening(game: Game) -> Aim {
  Aim { facing: Direction.all.max_by(facing => game.letters_ahead(facing).size) else :west }
}

// The bite has to take every letter up to the farthest one that's picked.
pub fn Aim.reach(self) -> Int { @picks.max() else 0 }

pub fn Aim.word(self, game: Game) -> Text {
  letters = game.letters_ahead(@facing)
  @picks.map(distance => letters[distance - 1]).utf8_lossy()
}

// Picks the letter at this distance, or puts it back. Does nothing if it's out of reach.
pub fn Aim.toggle(edit self, game: Game, distance: Int) {
  if @picks.has(distance) {
    @picks.retain(pick => pick != distance)
  } else if 1 <= distance <= game.letters_ahead(@facing).size {
    @picks.push(distance)
  }
}

// Picks the nearest copy of the letter that's still free. Returns false if there's none.
pub fn Aim.add_letter(edit self, game: Game, letter: u8) -> Bool {
  for i, ahead in game.letters_ahead(@facing) {
    if ahead == letter and not @picks.has(i + 1) {
      @picks.push(i + 1)
      return true
    }
  }

  false
}

pub type Verdict = unsafe_landing(Hazard) | too_short | skips_letters | unlisted | ready(Bite)

pub data Preview { length: Int, landing: Spot, verdict: Verdict }

// Returns none until a letter is picked.
pub fn Aim.preview(self, game: Game) -> Preview? {
  claim (result is none) == @picks.is_empty()
  claim if result is some(shown) and shown.verdict is :ready(bite) {
    shown.landing == game.landing(bite.facing, bite.word.size) and game.refusal(bite) is none
  }

  if @picks.is_empty() { return none }
  length = @reach()
  bite = Bite { facing: @facing, word: @word(game) }
  Preview { length, landing: game.landing(@facing, length), verdict: judge(game, bite, length) }
}

fn judge(game: Game, bite: Bite, length: Int) -> Verdict {
  if length < words.shortest { return :too_short }
  if game.hazard_at(game.landing(bite.facing, length)) is some(hazard) {
    return :unsafe_landing(hazard)
  }

  if bite.word.size != length { return :skips_letters }
  if game.refusal(bite) is none { :ready(bite) } else { :unlisted }
}
