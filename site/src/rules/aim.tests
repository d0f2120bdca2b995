import ./samples { game_on }

const clearing = game_on("R S O T O @ ~ . . ~ .")

fn typed(letters: Str) -> Aim {
  var aim = Aim { facing: :west }
  for letter in letters.bytes { _ = aim.add_letter(clearing, letter) }
  aim
}

test "typing takes the nearest free copy of each letter, and ignores any other" {
  expect typed("TOO").picks == [2, 1, 3]
  expect typed("OXOO").word(clearing) == "OO"
}

test "picking a letter twice puts it back, and one out of reach is ignored" {
  var aim = typed("TOO")
  aim.toggle(clearing, 1)
  aim.toggle(clearing, each(0, 6))
  expect aim.picks == [2, 3]
}

test "the preview goes by the farthest letter, and says what's wrong" {
  (letters, x, verdict) = each(
    ("O", 6, Verdict.too_short),
    ("OT", 7, Verdict.unlisted),
    ("TOO", 8, Verdict.ready(Bite { facing: :west, word: "TOO" })),
    ("SOOT", 9, Verdict.unsafe_landing(:puddle)),
    ("ROT", 10, Verdict.skips_letters),
  )
  expect typed(letters).preview(clearing)
    == Preview { length: x - 5, landing: Spot { x, y: 0 }, verdict }
}

// The letters lie in alphabetical order, and run on past the word with copies of its own.
test "every listed word is ready once it's typed" {
  for word in words.listed {
    ahead = (word.bytes.sorted() + word.bytes).reversed().utf8_lossy()
    game = game_on("{ahead} @ . . . . .")
    var aim = Aim { facing: :west }
    for letter in word.bytes { expect aim.add_letter(game, letter) }
    expect aim.preview(game)?.verdict == :ready(Bite { facing: :west, word })
  }
}
