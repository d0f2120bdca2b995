import random
import ../levels/campaign
import ../levels/daily
import ./model
import ./samples { board_of, detour, hop, long_way, longest_emoji, made_of, route_of }

test "par is the number of bites that the maker took" {
  expect made_of("Long", detour, long_way).level.par() == 3
  expect made_of("Short", detour, "west TAN").level.par() == 1
}

test "a route that doesn't get home on this board makes no level" {
  (map, route) = each(
    (hop, "east ANT"),
    (hop, "west AN"),
    (hop, "west ANTS"),
    (hop, "west ANT, west ANT"),
    (detour, "north GO, south IT"),
    (hop.replace("^", "."), "west ANT"),
    (hop.replace("~ ^", "* ^"), "west ANT"),
    (hop.replace("~ ^", "# ^"), "west ANT"),
    (hop.replace("T A N", "T Q N"), "west ANT"),
  )
  expect Made.checked("Hop", board_of(map), strides_of(route_of(route))) is none
}

test "any way that a player gets home makes a level" {
  var levels = 0
  for variety in 0..300 {
    var rng = random.new(variety), game = model.crowded_game(variety)
    drawn = board_of(model.crowded_map(variety))
    while rng.choice(model.next_games(game)) is some(next) { game = next }
    made = Made.checked("Walk", drawn, strides_of(game.bites))
    expect made?.level.par() == if game.is_won() { some(game.bites.size) } else { none }
    if made is not none { levels += 1 }
  }

  expect levels > 50
}

test "a name has 1 to 30 characters, however many bytes each takes" {
  character = each("a", "é", "e\u{301}", "蟻", "कि", "🐜", longest_emoji)
  expect is_name(character) and is_name(character.repeat(30)) and not is_name(character.repeat(31))
}

expect not is_name(each("", " ", "\u{3000}", "a" + "\u{301}".repeat(600)))

// So no made level can share the stars or the bites of one that came with the game.
expect not campaign.levels.any(puzzle => is_made(puzzle.checked().id))
expect daily.day_of(made_of("Trail of 2027-03-01", hop, "west ANT").level.id) is none
