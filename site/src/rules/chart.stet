// A chart of where the ant could go if its bites left no holes. A hole only ever takes a bite away,
// so the real way home is never shorter than the chart's, and there's none if the chart has none.
import ./game { Bite, Game, hazard_on }
import ./grid { Direction, Spot }
import ./ground { Ground }
import ./words

pub type Vocabulary = everyday | whole_list

// Every safe bite, with one word for each direction and length, since its anagrams do the same.
pub fn bites_from(
  floor: Ground,
  ant: Spot,
  are_toads_awake: Bool,
  vocabulary: Vocabulary,
) -> List<Bite> {
  var bites = List<Bite>()
  for facing in Direction.all {
    var letters = List<u8>()
    for length in 1..=words.longest {
      letters.push(floor.letter_at(ant.toward(facing, length)) else break)
      word = words.unscramble(letters) else continue
      if vocabulary == :everyday and not words.is_everyday(word) { continue }
      landing = ant.toward(facing.opposite(), length)
      if hazard_on(floor, landing, are_toads_awake) is none { bites.push(Bite { facing, word }) }
    }
  }

  bites
}

// Squares are numbered in reading order.
pub fn square_of(floor: Ground, spot: Spot) -> Int { spot.y * floor.width() + spot.x }

// A stop is a square, and whether the toads will watch the next landing.
pub fn stop_of(square: Int, are_toads_awake: Bool) -> Int {
  2 * square + (if are_toads_awake { 1 } else { 0 })
}

// `bitten` and `landing` are squares.
pub data Move { bite: Bite, bitten: List<Int>, landing: Int }

// The fewest bites from each stop that land on this seed and then on the nest.
data Errand { seed: Int, bites: List<Int?> }

pub type Chart {
  // These are by stop. One that the ant can't reach has no moves.
  pub readonly moves: List<List<Move>>,
  to_nest: List<Int?>,
  errands: List<Errand>,
}

pub fn Chart.new(game: Game, vocabulary: Vocabulary) -> Chart {
  floor = game.ground
  stop_count = 2 * floor.width() * floor.height()
  var moves = List.filled(stop_count, List<Move>()), sources = List.filled(stop_count, List<Int>())
  var waiting: List<(Spot, Bool)> = [(game.ant, game.are_toads_awake())], seen = Set<Int>()
  while waiting.pop() is some((ant, are_toads_awake)) {
    stop = stop_of(square_of(floor, ant), are_toads_awake)
    if seen.has(stop) { continue }
    seen.add(stop)
    for bite in bites_from(floor, ant, are_toads_awake, vocabulary) {
      bitten = List.filled_by(bite.word.size, i => square_of(floor, ant.toward(bite.facing, i + 1)))
      landing = ant.toward(bite.facing.opposite(), bite.word.size)
      moves[stop].push(Move { bite, bitten, landing: square_of(floor, landing) })
      sources[stop_of(square_of(floor, landing), not are_toads_awake)].push(stop)
      waiting.push((landing, not are_toads_awake))
    }
  }

  nests = floor.spots().filter(spot => floor.at(spot) == :nest)
  to_nest = bites_to(nests.flat_map(nest => stops_on(square_of(floor, nest))), sources)
  errands = game.seeds.map(spot => errand_for(square_of(floor, spot), to_nest, sources))
  Chart { moves, to_nest, errands }
}

fn stops_on(square: Int) -> List<Int> { [stop_of(square, false), stop_of(square, true)] }

fn errand_for(seed: Int, to_nest: [Int?], sources: [List<Int>]) -> Errand {
  onward = stops_on(seed).filter_map(stop => to_nest[stop]).min()
  bites = bites_to(stops_on(seed), sources).map(there => some((try there) + (try onward)))
  Errand { seed, bites }
}

// The fewest bites from each stop to any of the goals. `sources` has the stops that lead to each.
fn bites_to(goals: [Int], sources: [List<Int>]) -> List<Int?> {
  var bites = List<Int?>.filled(sources.size, none), waiting = Deque<(Int, Int)>()
  for goal in goals { waiting.push_back((goal, 0)) }
  while waiting.pop_front() is some((stop, count)) {
    if bites[stop] is not none { continue }
    bites[stop] = count
    for source in sources[stop] { waiting.push_back((source, count + 1)) }
  }

  bites
}

// No way home from this stop takes fewer bites. Returns none if there can't be one at all.
pub fn Chart.least_bites(self, stop: Int, has_seed: fn(Int) -> Bool) -> Int? {
  var least = try @to_nest[stop]
  for errand in @errands {
    if has_seed(errand.seed) { least = max(least, try errand.bites[stop]) }
  }

  least
}
