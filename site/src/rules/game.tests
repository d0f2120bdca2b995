import ./samples { game_on, west }

test "a bite leaves holes, and throws the ant backward over whatever is there" {
  var game = game_on("X T A C @ ~ _ ^")
  game.bite(west("ACT"))
  expect game.ant == Spot { x: 7, y: 0 } and game.is_won()
  expect game.ground == game_on("X _ _ _ @ ~ _ ^").ground
  expect game.refusal(west("ACT")) == :already_home
}

test "the ant recoils from each of the four directions" {
  var game = game_on(". . O . .\n. . N . .\nT A @ U P\n. . W . .\n. . E . .")
  (facing, word, x, y) = each(
    (Direction.north, "ON", 2, 4),
    (Direction.east, "UP", 0, 2),
    (Direction.south, "WE", 2, 0),
    (Direction.west, "AT", 4, 2),
  )
  game.bite(Bite { facing, word })
  expect game.ant == Spot { x, y }
}

test "a bite can't span a hole, or any other square without a letter" {
  gap = each("_", "~", ".", "^")
  expect game_on("T {gap} A C @ . . . .").refusal(west("CAT")) == :gap
}

test "a word has to be listed, and to use just the nearest letters" {
  game = game_on("T A C @ . . .")
  expect game.refusal(west("AT")) == :wrong_letters
  expect game.refusal(west("TCA")) == :unlisted and game.refusal(west("")) == :unlisted
  expect game.refusal(west("CAT")) is none
}

test "an unsafe landing is refused" {
  (behind, hazard) = each(
    (". .", Hazard.edge),
    (". . _", Hazard.hole),
    (". . ~", Hazard.puddle),
    (". . #", Hazard.spider),
    (". # .", Hazard.spider),
    (". . &", Hazard.toad),
    ("& . .", Hazard.toad),
  )
  var game = game_on("T A C @ {behind}")
  expect game.bite(west("CAT")) fails Refusal.unsafe_landing(_)
  expect game.refusal(west("CAT")) == :unsafe_landing(hazard)
}

test "a spider can be flown over, and the letters under its web can be bitten" {
  expect game_on("# T A C @ # . .").refusal(west("CAT")) is none
}

test "a toad dozes through every second landing" {
  var game = game_on("T A C @ O N . . . &")
  beside_toad = Spot { x: 8, y: 0 }
  expect game.hazard_at(beside_toad) == :toad
  game.bite(west("CAT"))
  game.bite(west("ON"))
  expect game.ant == beside_toad and game.hazard_at(Spot { x: 7, y: 0 }) == :toad
}

test "the nest only counts once every seed has been landed on" {
  route = [west("CAT"), west("ON")]
  expect game_on("T A C @ O N * . ^").after(route)?.is_won() == true
  expect game_on("T A C @ O N . * ^").after(route)?.is_won() == false
}
