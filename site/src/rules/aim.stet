// A bite that the player is still putting together, and the preview of its landing.
import ./game { Bite, Game, Hazard }
import ./grid { Direction, Spot }
import ./words

// Each pick is a letter's distance from the ant, so the nearest is 1. They're in spelling order.
pub data Aim { facing: Direction, picks: List<Int> = [] }

// A level opens with the ant facing the most letters, which says nothing about the way home.
pub fn Aim.opening(game: Game) -> Aim {
  Aim { facing: Direction.all.max_by(facing => game.letters_ahead(facing).size) else :west }
}

// The bite has to take every letter up to the farthest one that's picked.
pub fn Aim.reach(self) -> Int {
  claim if @picks.is_empty() { result == 0 } else { @picks.has(result) }
  claim every pick in @picks { pick <= result }

  @picks.max() else 0
}

pub fn Aim.word(self, game: Game) -> Text {
  // The word is the letters on the picked squares, in the order that they were picked.
  claim result.size == @picks.size
  claim every i, pick in @picks {
    game.ground.letter_at(game.ant.toward(@facing, pick)) == result[i]
  }

  letters = game.letters_ahead(@facing)
  @picks.map(distance => letters[distance - 1]).utf8_lossy()
}

// Picks the letter at this distance, or puts it back. Does nothing if it's out of reach.
pub fn Aim.toggle(edit self, game: Game, distance: Int) {
  claim @facing == old @facing
  claim if old @picks.has(distance) {
    @picks == old @picks.filter(pick => pick != distance)
  } else if 1 <= distance <= game.letters_ahead(@facing).size {
    @picks == old @picks + [distance]
  } else {
    @picks == old @picks
  }

  if @picks.has(distance) {
    @picks.retain(pick => pick != distance)
  } else if 1 <= distance <= game.letters_ahead(@facing).size {
    @picks.push(distance)
  }
}

// Picks the nearest copy of the letter that's still free. Returns false if there's none.
pub fn Aim.add_letter(edit self, game: Game, letter: u8) -> Bool {
  spec letters = game.letters_ahead(old @facing)
  spec free = range_list(1, letters.size + 1)
    .first_where(distance => letters[distance - 1] == letter and not old @picks.has(distance))
  claim @facing == old @facing and result == (free is not none)
  claim if free is some(nearest) { @picks == old @picks + [nearest] } else { @picks == old @picks }

  for i, ahead in game.letters_ahead(@facing) {
    if ahead == letter and not @picks.has(i + 1) {
      @picks.push(i + 1)
      return true
    }
  }

  false
}

pub type Verdict = unsafe_landing(Hazard) | too_short | skips_letters | unlisted | ready(Bite)

pub data Preview { length: Int, landing: Spot, verdict: Verdict }

// Whether the picks are the nearest letters, with none skipped and none used twice.
spec fn picks_each_once(aim: Aim) -> Bool {
  is_permutation(aim.picks, range_list(1, aim.picks.size + 1))
}

// Returns none until a letter is picked.
pub fn Aim.preview(self, game: Game) -> Preview? {
  claim (result is none) == @picks.is_empty()
  claim if result is some(shown) and shown.verdict is :ready(bite) {
    shown.landing == game.landing(bite.facing, bite.word.size) and game.refusal(bite) is none
  }

  // The landing is one square behind the ant for each letter up to the farthest that's picked.
  claim if result is some(shown) {
    shown.length == @reach()
      and shown.landing.x == game.ant.x - @facing.dx * shown.length
      and shown.landing.y == game.ant.y - @facing.dy * shown.length
  }

  // It's ready just when the player's word skips no letter and would be accepted, and the bite is
  // then that word, in the direction that the player faces.
  spec spelled = Bite { facing: @facing, word: @word(game) }
  claim if result is some(shown) {
    (shown.verdict is :ready(_)) == (@picks.size == @reach() and game.refusal(spelled) is none)
  }

  claim if result?.verdict is some(:ready(bite)) { bite == spelled }

  // Any other verdict is true.
  claim if result is some(shown) {
    match shown.verdict {
      :too_short => shown.length < 2
      :unsafe_landing(hazard) => game.hazard_at(shown.landing) == hazard
      :skips_letters => @picks.size != shown.length
      :unlisted => game.is_won() or not picks_each_once(self) or not words.is_listed(spelled.word)
      :ready(_) => game.hazard_at(shown.landing) is none
    }
  }

  // A player who spells a listed word from the nearest letters, with a safe landing, can bite it.
  claim if not game.is_won()
      and picks_each_once(self)
      and words.is_listed(spelled.word)
      and game.hazard_at(game.landing(@facing, @picks.size)) is none {
    result?.verdict == :ready(spelled)
  }

  if @picks.is_empty() { return none }
  length = @reach()
  bite = Bite { facing: @facing, word: @word(game) }
  proof if picks_each_once(self) {
    rearranges(@picks, bite.word.bytes, game.letters_ahead(@facing))
  }

  Preview { length, landing: game.landing(@facing, length), verdict: judge(game, bite, length) }
}

fn judge(game: Game, bite: Bite, length: Int) -> Verdict {
  if length < words.shortest { return :too_short }
  if game.hazard_at(game.landing(bite.facing, length)) is some(hazard) {
    return :unsafe_landing(hazard)
  }

  if bite.word.size != length { return :skips_letters }
  if game.refusal(bite) is none { :ready(bite) } else { :unlisted }
}

// Picking each of the nearest letters once spells a rearrangement of them.
proof fn rearranges(picks: [Int], word: [u8], letters: [u8]) {
  require is_permutation(picks, range_list(1, picks.size + 1)), word.size == picks.size
  require every i, pick in picks { letters.get(pick - 1) == word[i] }
  claim picks.size <= letters.size and is_permutation(word, letters[..picks.size])
  claim picks.size == 0 or picks.has(picks.size)
  claim every pick in picks { pick <= picks.size }

  permutation_has_same_items(picks, range_list(1, picks.size + 1))
  prove picks.size == 0 or range_list(1, picks.size + 1)[picks.size - 1] == picks.size
  prove picks.size <= letters.size
  permutation_map(picks, range_list(1, picks.size + 1), pick => letters.get(pick - 1) else 0)
  prove word == picks.map(pick => letters.get(pick - 1) else 0)
}
