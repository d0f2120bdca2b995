import random
import ./maps { read_map }
import ./model

// The way home is CARTS and then TOE. Biting TO instead, and then UP, flies past the nest.
const start = read_map("S T R A C @ . E O T U P . ^ .") else panic("the map can't be read")

fn hint_after(words: [Str]) -> Hint? {
  game = try start.after(words.map(word => Bite { facing: :west, word }))
  next_hint(start, game, none)
}

expect hint_after(["CARTS"]) == :nudge(Bite { facing: :west, word: "TOE" })
expect hint_after(["CARTS", "TO"]) == :go_back(1)
expect hint_after(["CARTS", "TO", "UP"]) == :go_back(2)

test "wherever a player wanders, a hint gives a best bite or the fewest bites to undo" {
  set_time_limit(120s)
  var nudges = 0, long_retreats = 0
  for variety in 0..300 {
    first = model.crowded_game(variety)
    if model.fewest_bites(first) is none { continue }
    var rng = random.new(variety), game = copy first, astray = 0
    while not game.is_won() {
      hint = next_hint(first, game, none)
      if model.fewest_bites(game) is some(left) {
        :nudge(bite) = hint else panic("there's a way home, and the hint doesn't give it")
        expect game.after([bite]) is some(next) and model.fewest_bites(next) == left - 1

        // These boards' letters spell only one rude word.
        answer: Hint = if bite.word == "ASS" { :withheld(bite) } else { :answer(bite) }
        expect next_hint(first, game, hint) == answer
        nudges += 1
      } else {
        astray += 1
        expect hint == :go_back(astray)
        if astray > 1 { long_retreats += 1 }
      }

      game = rng.choice(model.next_games(game)) else break
    }
  }

  expect nudges > 100 and long_retreats > 20
}
