import ./game { Bite }
import ./samples { game_on }

fn turn_with(word: Str) -> Turn {
  var turn = Turn(game_on("T A C @ . . . ."), :west)
  for letter in word.bytes { _ = turn.add_letter(letter) }
  turn
}

test "a ready bite isn't taken until it has been shown, and is then taken once" {
  var turn = turn_with("CAT")
  expect not turn.bite()
  turn.mark_shown()
  expect turn.bite() and not turn.bite()
  expect turn.game.bites == [Bite { facing: :west, word: "CAT" }] and turn.game.ant.x == 6
}

test "showing one word doesn't let another be bitten" {
  var turn = turn_with("CAT")
  turn.mark_shown()
  for distance in [1, 3, 1, 3] { turn.toggle(distance) }
  expect turn.preview()?.verdict == :ready(Bite { facing: :west, word: "ACT" })
  expect not turn.bite() and turn.game.bites.is_empty()
}
