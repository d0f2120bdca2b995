import random
import ./model
import ../levels/campaign
import ./samples { game_on }

// The way home is CARTS and then TOE. Biting TO instead, and then UP, flies past the nest.
const start = game_on("S T R A C @ . E O T U P . ^ .")

fn hint_after(words: [Str]) -> Hint? {
  game = try start.after(words.map(word => Bite { facing: :west, word }))
  next_hint(start, game, none)
}

expect hint_after(["CARTS"]) == :nudge(Bite { facing: :west, word: "TOE" })
expect hint_after(["CARTS", "TO"]) == :go_back(1)
expect hint_after(["CARTS", "TO", "UP"]) == :go_back(2)

test "wherever a player wanders, a hint gives a best bite or the fewest bites to undo" {
  set_time_limit(120s)
  var nudges = 0, long_retreats = 0
  for variety in 0..300 {
    first = model.crowded_game(variety)
    if model.fewest_bites(first) is none { continue }
    var rng = random.new(variety), game = copy first, astray = 0
    while not game.is_won() {
      hint = next_hint(first, game, none)
      if model.fewest_bites(game) is some(left) {
        :nudge(bite) = hint else panic("there's a way home, and the hint doesn't give it")
        expect game.after([bite]) is some(next) and model.fewest_bites(next) == left - 1

        // These boards' letters spell only one rude word.
        answer: Hint = if bite.word == "ASS" { :withheld(bite) } else { :answer(bite) }
        expect next_hint(first, game, hint) == answer
        nudges += 1
      } else {
        astray += 1
        expect hint == :go_back(astray)
        if astray > 1 { long_retreats += 1 }
      }

      game = rng.choice(model.next_games(game)) else break
    }
  }

  expect nudges > 100 and long_retreats > 20
}

test "a hint that runs out of effort is unsure, and is never wrong instead" {
  var unsure = 0, sure = 0
  for variety in 0..100 {
    first = model.crowded_game(variety)
    if model.fewest_bites(first) is none { continue }
    for game in model.next_games(first).flat_map(model.next_games) {
      expected = next_hint(first, game, none)
      for left in [0, 505, 1005] {
        hint = next_hint(first, game, none, allowed: Effort { left })
        if hint == :unsure { unsure += 1 } else { sure += 1 }
        if hint is :nudge(bite) {
          next = game.after([bite]) else panic("the hint is refused")
          expect model.fewest_bites(next) is some(rest) and model.fewest_bites(game) == rest + 1
        } else {
          expect hint == :unsure or hint == expected
        }
      }
    }
  }

  expect unsure > 100 and sure > 100
}

test "on the slowest board, a hint and the check for a shorter way both give up" {
  game = game_on(model.thicket)
  expect next_hint(game, game, none) == :unsure and next_hint(game, game, :unsure) == :unsure
  expect shortcut(game, 21) == :unsure
}

test "a shorter way is found just when a plain search finds one" {
  for variety in 0..200 {
    game = model.crowded_game(variety)
    fewest = model.fewest_bites(game) else continue
    expect shortcut(game, fewest) == :impossible
    expect shortcut(game, fewest + 1) == :found(fewest) and shortcut(game, 70) == :found(fewest)
  }
}

test "wherever a player gets to on a numbered level, the hint is sure" {
  first = campaign.levels[each(0..20)].checked().start
  var games: List<Game> = [first]
  while games.pop() is some(game) {
    expect game.is_won() or next_hint(first, game, none) != :unsure
    games.append(model.next_games(game))
  }
}

test "wherever a player wanders on a board that's full of words, the hint is sure" {
  first = game_on(model.chessboard())
  for variety in 0..40 {
    var rng = random.new(variety), game = copy first
    while rng.choice(model.next_games(game)) is some(next) and not next.is_won() {
      game = next
      expect next_hint(first, game, none) != :unsure
    }
  }
}
