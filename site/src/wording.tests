import ./rules/game { Bite }
import ./rules/hints
import ./rules/samples { game_on }
import ./rules/words

test "an ant that reaches the nest too soon is told why it isn't home" {
  var early = game_on("T A C @ . * ^")
  early.bite(Bite { facing: :west, word: "CAT" })
  expect describe_aim(Aim { facing: :west }, early)
    == "This is the nest, but you can't go in without every seed."
}

test "each hazard is named" {
  (behind, place) = each(
    (".", "outside the clearing"),
    (". _", "in a hole"),
    (". ~", "in a puddle"),
    (". . #", "in a spider's web"),
    (". . . &", "within a toad's reach"),
  )
  risky = game_on("T A @ {behind}")
  expect describe_aim(Aim { facing: :west, picks: [1, 2] }, risky)
    == "A bite of 2 would land you {place}."
}

test "whichever listed word leads home, the hints name a polite spelling of it if there's one" {
  rude = "ASS BUTT COCK COCKS CRAP DAMN FART ORGY PRICK SEX SEXY TIT TITS".words().list()
  polite = Set.of(words.listed.filter(word => not rude.has(word)).map(word => word.bytes.sorted()))
  for word in words.listed {
    game = game_on("{word}@{".".repeat(word.size - 1)}^")
    nudge = describe_hint(hints.next_hint(game, game, none))
    expect nudge == "Face west, and look for a word of {word.size} letters."

    // The answer has to be polite whichever spelling the search came up with.
    answer = hints.next_hint(game, game, :nudge(Bite { facing: :west, word }))
    if polite.has(word.bytes.sorted()) {
      :answer(bite) = answer else panic("a word that could be spelled wasn't")
      expect not rude.has(bite.word) and game.after([bite])?.is_won() == true
      expect describe_hint(answer) == "Face west, and bite {bite.word}."
    } else {
      expect describe_hint(answer) == "{nudge} I won't spell this one."
    }
  }
}
