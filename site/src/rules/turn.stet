// A game, and the bite that's being aimed in it. That bite can't be taken until it has been shown.
import ./aim { Aim, Preview }
import ./game { Game }
import ./grid { Direction }
import ./words

pub type Turn {
  pub readonly game: Game,
  pub readonly aim: Aim,
  // The last preview that the page showed in this turn.
  shown: Preview? = none,
}
  // Only letters that the jaws can reach are picked, and none twice.
  claim every pick in @aim.picks { 1 <= pick <= @game.letters_ahead(@aim.facing).size }
  claim @aim.picks.all_distinct(pick => pick)

pub fn Turn.new(game: Game, facing: Direction) -> Turn {
  claim identical(result.game, game) and result.aim == Aim { facing } and result.shown is none

  Turn { game, aim: Aim { facing } }
}

pub fn Turn.toggle(edit self, distance: Int) {
  claim identical(@game, old @game) and @shown == old @shown

  // Only the square that was pressed is picked or put back, and the rest keep their order.
  claim @aim.facing == old @aim.facing
  claim @aim.picks.has(distance)
    == (not old @aim.picks.has(distance) and 1 <= distance <= @game.letters_ahead(@aim.facing).size)
  claim @aim.picks == old @aim.picks + [distance]
    or @aim.picks == old @aim.picks.filter(pick => pick != distance)

  @aim.toggle(@game, distance)
}

pub fn Turn.add_letter(edit self, letter: u8) -> Bool {
  claim identical(@game, old @game) and @shown == old @shown

  // The word grows by the letter that was typed, or stays as it was.
  claim @aim.facing == old @aim.facing
  claim if result {
    @aim.picks.last() is some(pick)
      and @aim.picks == old @aim.picks + [pick]
      and @game.ground.letter_at(@game.ant.toward(@aim.facing, pick)) == letter
  } else {
    @aim.picks == old @aim.picks
  }

  @aim.add_letter(@game, letter)
}

pub fn Turn.mark_shown(edit self) {
  claim identical(self, Turn { ..old self, shown: @aim.preview(@game) })

  @shown = @preview()
}

pub fn Turn.is_shown(self) -> Bool { @shown == @preview() }

pub fn Turn.preview(self) -> Preview? {
  // The player is never told that a listed word isn't in the list.
  claim if result?.verdict == :unlisted and not @game.is_won() {
    not words.is_listed(@aim.word(@game))
  }

  proof if @aim.picks.size == @aim.reach() { fills_range(@aim.picks) }
  @aim.preview(@game)
}

// Takes the bite that's being previewed. Returns false unless that's ready and has been shown.
pub fn Turn.bite(edit self) -> Bool {
  spec before = old self
  spec preview = before.aim.preview(before.game)
  claim result == (before.shown == preview and preview?.verdict is some(:ready(_)))
  claim if not result { identical(self, before) }
  claim if result and before.shown is some(shown) and shown.verdict is :ready(previewed) {
    identical(some(@game), before.game.after([previewed])) and @game.ant == shown.landing
  }

  claim if result { @aim == Aim { facing: before.aim.facing } and @shown is none }

  if not @is_shown() { return false }
  some(:ready(previewed)) = @preview()?.verdict else return false
  after = @game.after([previewed]) else panic("a bite that was previewed as ready was refused")
  self = Turn(after, previewed.facing)
  true
}

// If there are as many different picks as the farthest one's distance, none is skipped.
proof fn fills_range(picks: [Int]) {
  require picks.all_distinct(pick => pick), every pick in picks { 1 <= pick <= picks.size }
  claim is_permutation(picks, range_list(1, picks.size + 1))

  pigeonhole_in_range(picks, pick => pick, 1, picks.size + 1)
  prove every pick in picks + range_list(1, picks.size + 1) {
    picks.count_of(pick) == range_list(1, picks.size + 1).count_of(pick)
  } by {
    prove picks.has(pick) and range_list(1, picks.size + 1)[pick - 1] == pick
  }
}
