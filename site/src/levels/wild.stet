// Grows a level from a seed. It lays words along a random walk, and fills in the forest around
// them. All of that only proposes a level, and `Level.checked` decides.
import random { Rng }
import ../rules/game { Game }
import ../rules/grid { Direction, Spot }
import ../rules/ground { Ground, Square }
import ../rules/level { Level }
import ../rules/solver
import ../rules/words

const width = 12
const height = 10
const bite_count = 5
const max_attempts = 2000
const filler = "AAAAEEEEEIIIOOOBDDHLLLMMNNPPRRRSSSTTTWY"

// Until the forest is filled in, moss marks the squares that are still free.
data Patch { floor: Ground, stops: List<Spot>, flown_over: List<Spot> = [] }

// The same seed always gives the same level.
pub fn grow(name: Str, tip: Str, seed: Int) -> Level? {
  var rng = random.new(seed)
  for _ in 0..max_attempts {
    start = propose(edit rng) else continue
    route = solver.shortest_route(start, :everyday) else continue

    // The filler may have spelled a shortcut.
    if solver.shortest_route(start, :whole_list)?.size == bite_count and route.size == bite_count {
      return Level.checked(name, tip, start, route)
    }
  }

  none
}

fn propose(edit rng: Rng) -> Game? {
  ant = Spot { x: rng.between(3, width - 4), y: rng.between(3, height - 4) }
  floor = Ground { rows: List.filled(height, List.filled(width, Square.moss)) }
  var patch = Patch { floor, stops: [ant] }
  for _ in 0..bite_count {
    (facing, length) = try rng.choice(patch.possible_bites())
    patch.lay_word(
      facing,
      try rng.choice(words.everyday.filter(word => word.size == length)),
      edit rng,
    )
  }

  seeds = [patch.stops[2], patch.stops[4]]
  if seeds.any(seed => not patch.is_free(seed)) { return none }
  patch.floor.set(patch.stops[bite_count], :nest)
  patch.floor.set(try rng.choice(patch.lairs()), if rng.chance(0.5) { :spider } else { :toad })
  patch.add_puddles(edit rng)
  for spot in patch.floor.spots() {
    if patch.is_free(spot) and spot != ant and not seeds.has(spot) {
      patch.floor.set(spot, :letter(filler[rng.below(filler.size)]))
    }
  }

  Game.start(patch.floor, ant, seeds)
}

fn Patch.is_free(self, spot: Spot) -> Bool { @floor.at(spot) == :moss }
fn Patch.is_unused(self, spot: Spot) -> Bool { @is_free(spot) and not @stops.has(spot) }
fn Patch.ant(self) -> Spot { @stops[@stops.size - 1] }

// A longer bite is listed more often, since there's less often room for one.
fn Patch.possible_bites(self) -> List<(Direction, Int)> {
  var bites = List<(Direction, Int)>()
  for facing in Direction.all {
    for length in 1..=words.longest {
      if not @is_free(@ant().toward(facing, length)) { break }
      if not @is_unused(@ant().toward(facing.opposite(), length)) { continue }
      for _ in 0..(length - 1) * (length - 1) { bites.push((facing, length)) }
    }
  }

  bites
}

fn Patch.lay_word(edit self, facing: Direction, word: Str, edit rng: Rng) {
  from = @ant()
  var letters: List<u8> = copy word.bytes
  rng.shuffle(edit letters)
  for i, letter in letters {
    @floor.set(from.toward(facing, i + 1), :letter(letter))
    @flown_over.push(from.toward(facing.opposite(), i))
  }

  @stops.push(from.toward(facing.opposite(), word.size))
}

// The squares from which a predator would come close to the walk without webbing a landing.
fn Patch.lairs(self) -> List<Spot> {
  @floor.spots().filter(spot => {
    distances = @stops.map(stop => max((stop.x - spot.x).abs(), (stop.y - spot.y).abs()))
    @is_free(spot) and distances.min() == 2
  })
}

fn Patch.add_puddles(edit self, edit rng: Rng) {
  for source in rng.sample(@flown_over, 7) {
    var spot = source
    while @is_unused(spot) {
      @floor.set(spot, :puddle)
      spot = spot.toward(Direction.all[rng.below(4)], 1)
    }
  }
}
