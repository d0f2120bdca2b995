// Searches for a way home. It plays by `Game.bite`, so it can't find a route that breaks the rules.
import ./game { Bite, Game }
import ./grid { Direction, Spot }
import ./words

pub type Vocabulary = everyday | whole_list

// Every safe bite, with one word for each direction and length, since its anagrams do the same.
pub fn safe_bites(game: Game, vocabulary: Vocabulary) -> List<Bite> {
  var bites = List<Bite>()
  for facing in Direction.all {
    letters = game.letters_ahead(facing)
    for length in words.shortest..=letters.size {
      word = words.unscramble(letters[..length]) else continue
      if vocabulary == :everyday and not words.is_everyday(word) { continue }
      bite = Bite { facing, word }
      if game.refusal(bite) is none { bites.push(bite) }
    }
  }

  bites
}

// Two games that agree on all of this have the same future.
data Position { ant: Spot, seeds: List<Spot>, holes: List<Spot>, are_toads_awake: Bool }

fn position_of(game: Game) -> Position {
  Position {
    ant: game.ant,
    seeds: game.seeds,
    holes: game.ground.spots().filter(spot => game.ground.at(spot) == :hole),
    are_toads_awake: game.are_toads_awake(),
  }
}

// The fewest bites that win from here, or none if no bites do. The search always ends, since each
// bite uses up letters.
pub fn shortest_route(start: Game, vocabulary: Vocabulary) -> List<Bite>? {
  var waiting = Deque<Game>(), seen = Set<Position>()
  waiting.push_back(start)
  while waiting.pop_front() is some(game) {
    if game.is_won() { return game.bites[start.bites.size..] }
    for bite in safe_bites(game, vocabulary) {
      next = game.after([bite]) else panic("a safe bite was refused")
      position = position_of(next)
      if seen.has(position) { continue }
      seen.add(position)
      waiting.push_back(next)
    }
  }

  none
}

// The next bite of a shortest way home. It only turns to rare words where they save a bite.
pub fn suggest(game: Game) -> Bite? {
  shortest = try shortest_route(game, :whole_list)
  if shortest_route(game, :everyday) is some(plain) and plain.size == shortest.size {
    return plain.first()
  }

  shortest.first()
}
