import ./maps { read_map }

// The way home is CARTS and then TOE. Biting TO instead, and then UP, flies past the nest.
const start = read_map("S T R A C @ . E O T U P . ^ .") else panic("the map can't be read")

fn hint_after(words: [Str]) -> Hint? {
  game = try start.after(words.map(word => Bite { facing: :west, word }))
  next_hint(start, game, none)
}

expect hint_after(["CARTS"]) == :nudge(Bite { facing: :west, word: "TOE" })
expect hint_after(["CARTS", "TO"]) == :go_back(1)
expect hint_after(["CARTS", "TO", "UP"]) == :go_back(2)
