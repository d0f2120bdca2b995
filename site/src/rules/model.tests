// A slow, plain way to find every bite and the fewest that win. It shares nothing with the search:
// it tries every order of the letters, and remembers no position.
import random
import ./game { Bite, Game }
import ./grid { Direction }
import ./samples { game_on }

fn orders(letters: [u8]) -> List<List<u8>> {
  if letters.is_empty() { return [[]] }
  var found = List<List<u8>>()
  for i, letter in letters {
    for rest in orders(letters[..i] + letters[i + 1..]) { found.push([letter] + rest) }
  }

  found
}

// The games that one bite can lead to, one for each direction and length.
pub fn next_games(game: Game) -> List<Game> {
  var games = List<Game>()
  for facing in Direction.all {
    letters = game.letters_ahead(facing)
    for length in 1..=letters.size {
      bites = orders(letters[..length]).map(word => Bite { facing, word: word.utf8_lossy() })
      if bites.filter_map(bite => game.after([bite])).first() is some(next) { games.push(next) }
    }
  }

  games
}

pub fn fewest_bites(start: Game, limit: Int = 99) -> Int? {
  var games: List<Game> = [start]
  for bites in 0..=limit {
    if games.any(game => game.is_won()) { return bites }
    games = games.flat_map(next_games)
  }

  none
}

// These letters spell so many words that routes often meet, having left different holes. The seed
// and the nest go where a random walk landed, which spoils that walk if it bit their letters.
pub fn crowded_map(variety: Int) -> Text {
  var rng = random.new(variety)
  filler = "AAAEEOOTTNNSH"
  var symbols = List.filled_by(81, _ => filler[rng.below(filler.size)])
  symbols[rng.below(81)] = '&'
  symbols[40] = '@'
  var walk: List<Game> = [game_on(map_in(symbols))]
  while walk.size < 7 and rng.choice(next_games(walk[walk.size - 1])) is some(next) {
    walk.push(next)
  }

  (seed, nest) = (walk[walk.size / 2].ant, walk[walk.size - 1].ant)
  symbols[9 * seed.y + seed.x] = '*'
  symbols[9 * nest.y + nest.x] = '^'
  symbols[40] = '@'
  map_in(symbols)
}

pub fn crowded_game(variety: Int) -> Game { game_on(crowded_map(variety)) }

fn map_in(symbols: [u8]) -> Text { symbols.chunks(9).map(row => row.utf8_lossy()).join("\n") }

// The largest board, as a chessboard of O and N. They only spell words of two and four letters, so
// the one odd bite is ONE, and there are a great many ways to wander without it.
pub fn chessboard() -> Text {
  var rows = List.filled_by(11, y => List.filled_by(13, x => "ON"[(x + y) % 2]))
  for (column, symbol) in [(4, 'E'), (7, '@'), (10, '^')] { rows[5][column - 1] = u8(symbol) }
  rows.map(row => row.utf8_lossy()).join("\n")
}

// This was bred to be as slow to search as a board can be. No route is shorter than the one below.
pub const thicket = """
  A H A H A T S M S H A ^ M
  H H H A A A S A H A H A S
  A H A A * H A H A H A A M
  S A H T H A H A H * H A T
  A H A H A H * T A H A H A
  T A H A H A @ * H A H A T
  A H A H A H A H A H A H A
  H S T A H A H A H A H A T
  A H A M A H A H A H A H A
  M A H A H A H A H A H S S
  A S A M A M A H A S A T T
  """

pub const thicket_route = """
  west AHA, south AH, north AH, east AH, north HAT, east AHA, east AH, south AH, south AT, south AH,
  west AH, east AH, north AH, west AH, west AH, west AH, north AH, west HAH, south HAST, south AH
  """
