// The rules of a bite. Nothing but `Game.bite` can move the ant or damage the ground under it.
import json { Json }
import ./grid { Direction, Spot }
import ./ground { Ground }
import ./words

pub data Bite { facing: Direction, word: Text }
pub Bite is Json

// What makes a square unsafe to land on.
pub type Hazard = edge | hole | puddle | spider | toad

pub type Refusal = already_home | gap | wrong_letters | unlisted | unsafe_landing(Hazard)

pub type Game {
  pub readonly ground: Ground,
  pub readonly ant: Spot,
  // These are the seeds that the ant has yet to pick up.
  pub readonly seeds: List<Spot>,
  pub readonly bites: List<Bite>,
}
  // The ant is never in a hole, a puddle or a predator, or outside the clearing.
  claim can_stand(@ground, @ant)

fn can_stand(floor: Ground, spot: Spot) -> Bool {
  floor.at(spot) is some(square) and square.is_firm()
}

// Returns none if the ant couldn't stand there.
pub fn Game.start(floor: Ground, ant: Spot, seeds: [Spot]) -> Game? {
  claim (result is not none) == (floor.at(ant) is some(:letter(_) | :moss | :nest))
  claim if result is some(game) {
    game.ground == floor and game.ant == ant and game.seeds == seeds and game.bites.is_empty()
  }

  if not can_stand(floor, ant) { return none }
  Game { ground: floor, ant, seeds, bites: [] }
}

pub fn Game.is_won(self) -> Bool {
  // The ant is on the nest, and has left no seed anywhere.
  claim result == (@ground.at(@ant) == :nest and not any spot: Spot { @seeds.has(spot) })

  @ground.at(@ant) == :nest and @seeds.is_empty()
}

// Toads watch the first landing, doze through the second, and so on.
pub fn Game.are_toads_awake(self) -> Bool { @bites.size % 2 == 0 }

// Whether a predator on one spot would catch an ant that the next bite landed on the other.
spec fn catches(game: Game, predator: Spot, landing: Spot) -> Bool {
  across = (landing.x - predator.x).abs()
  down = (landing.y - predator.y).abs()
  match game.ground.at(predator) {
    some(:spider) => across <= 1 and down <= 1
    some(:toad) => game.bites.size % 2 == 0 and across + down <= 2 and (across == 0 or down == 0)
    else => false
  }
}

// What would go wrong if the next bite landed the ant on this spot.
pub fn Game.hazard_at(self, spot: Spot) -> Hazard? {
  // A landing is safe just when the square is firm, and no predator would catch the ant there.
  claim (result is none)
    == (@ground.at(spot) is some(:letter(_) | :moss | :nest)
      and not any predator: Spot { catches(self, predator, spot) })

  hazard_on(@ground, spot, @are_toads_awake())
}

// The same for ground that has no game on it, such as a draft.
pub fn hazard_on(floor: Ground, spot: Spot, are_toads_awake: Bool) -> Hazard? {
  square = floor.at(spot) else return :edge
  if square == :hole { return :hole }
  if square == :puddle { return :puddle }
  if square == :spider or floor.is_webbed(spot) { return :spider }
  if square == :toad or (are_toads_awake and floor.is_in_tongue_reach(spot)) { return :toad }
  none
}

// The letters that the jaws can reach, nearest first. They end at the first square that has none.
pub fn Game.letters_ahead(self, facing: Direction) -> List<u8> {
  claim result.size <= words.longest
  claim every i in 0..result.size { @ground.letter_at(@ant.toward(facing, i + 1)) == result[i] }
  claim result.size == words.longest
    or @ground.letter_at(@ant.toward(facing, result.size + 1)) is none

  var letters = List<u8>()
  for i in 0..words.longest {
    letter = @ground.letter_at(@ant.toward(facing, i + 1)) else break
    letters.push(letter)
  }

  letters
}

// Where a bite of this many letters would throw the ant. The page's preview is drawn from this.
pub fn Game.landing(self, facing: Direction, length: Int) -> Spot {
  @ant.toward(facing.opposite(), length)
}

pub fn Game.refusal(self, bite: Bite) -> Refusal? {
  length = bite.word.size
  letters = @letters_ahead(bite.facing)
  if @is_won() { return :already_home }
  if length > letters.size { return :gap }
  if not words.is_rearrangement(bite.word, letters[..length]) { return :wrong_letters }
  if not words.is_listed(bite.word) { return :unlisted }
  if @hazard_at(@landing(bite.facing, length)) is some(hazard) { return :unsafe_landing(hazard) }
  none
}

// Whether the spot is one of the `length` squares nearest the jaws of an ant at x and y.
spec fn is_bitten(x: Int, y: Int, facing: Direction, length: Int, spot: Spot) -> Bool {
  match facing {
    :north => spot.x == x and 0 < y - spot.y <= length
    :east => spot.y == y and 0 < spot.x - x <= length
    :south => spot.x == x and 0 < spot.y - y <= length
    :west => spot.y == y and 0 < x - spot.x <= length
  }
}

fn dig(edit floor: Ground, ant: Spot, facing: Direction, length: Size) {
  claim every spot: Spot {
    floor.at(spot)
      == if is_bitten(ant.x, ant.y, facing, length, spot) {
        some(:hole)
      } else {
        (old floor).at(spot)
      }
  }

  for dug in 0..length {
    // The holes so far are those of a shorter bite.
    invariant every spot: Spot {
      floor.at(spot)
        == if is_bitten(ant.x, ant.y, facing, dug, spot) {
          some(:hole)
        } else {
          (old floor).at(spot)
        }
    }

    floor.set(ant.toward(facing, dug + 1), :hole)
  }
}

pub fn Game.bite(edit self, bite: Bite) {
  spec before = old self
  spec length = bite.word.size

  // A bite counts just when it's a listed word, made of the nearest letters, with a safe landing.
  claim succeeds
    == (not before.is_won()
      and length <= before.letters_ahead(bite.facing).size
      and is_permutation(bite.word.bytes, before.letters_ahead(bite.facing)[..length])
      and words.is_listed(bite.word)
      and before.hazard_at(before.landing(bite.facing, length)) is none)
  claim if fails { identical(self, before) } else { @bites == before.bites + [bite] }

  // The ant goes one square for each letter, straight away from the bite, as was previewed.
  claim if succeeds { @ant.x == before.ant.x - bite.facing.dx * length }
  claim if succeeds { @ant.y == before.ant.y - bite.facing.dy * length }
  claim if succeeds { @ant == before.landing(bite.facing, length) }

  // Each bitten square held a letter, so none was a hole. Now each is, and no other has changed.
  claim if succeeds {
    every spot: Spot {
      if is_bitten(before.ant.x, before.ant.y, bite.facing, length, spot) {
        before.ground.at(spot) is some(:letter(_)) and @ground.at(spot) == :hole
      } else {
        @ground.at(spot) == before.ground.at(spot)
      }
    }
  }

  // A seed is picked up by landing on it, and can't be lost in any other way.
  claim if succeeds {
    every seed: Spot {
      @seeds.has(seed) == (before.seeds.has(seed) and seed != @ant)
    }
  }

  if @refusal(bite) is some(reason) { fail reason }
  dig(edit @ground, @ant, bite.facing, bite.word.size)
  landing = @landing(bite.facing, bite.word.size)
  @ant = landing
  @seeds.retain(seed => seed != landing)
  @bites.push(bite)
}

// Whether the ant is thrown onto the spot by any bite of a route that starts at x and y.
pub spec fn lands_on(x: Int, y: Int, route: [Bite], spot: Spot) -> Bool {
  first = route.first() else return false
  next_x = x - first.facing.dx * first.word.size
  next_y = y - first.facing.dy * first.word.size
  (spot.x == next_x and spot.y == next_y) or lands_on(next_x, next_y, route[1..], spot)
}

// Whether the spot is among those bitten along a route that starts at x and y.
spec fn digs_up(x: Int, y: Int, route: [Bite], spot: Spot) -> Bool {
  first = route.first() else return false
  next_x = x - first.facing.dx * first.word.size
  next_y = y - first.facing.dy * first.word.size
  is_bitten(x, y, first.facing, first.word.size, spot) or digs_up(next_x, next_y, route[1..], spot)
}

// Whether a route that starts at x and y leaves the ant on the spot.
pub spec fn ends_on(x: Int, y: Int, route: [Bite], spot: Spot) -> Bool {
  spot.x == x - route.sum(bite => bite.facing.dx * bite.word.size)
    and spot.y == y - route.sum(bite => bite.facing.dy * bite.word.size)
}

// Whether each bite is accepted in the game that the ones before it leave.
spec fn is_accepted(game: Game, route: [Bite]) -> Bool {
  first = route.first() else return true
  game.refusal(first) is none
    and game.after_bite(first) is some(next)
    and is_accepted(next, route[1..])
}

// The game after this bite, or none if it's refused.
fn Game.after_bite(self, bite: Bite) -> Game? {
  claim (result is not none) == (@refusal(bite) is none)

  var game = self
  game.bite(bite) catch _ { return none }
  game
}

// The game after all of these bites, or none if one is refused.
pub fn Game.after(self, route: [Bite]) -> Game? {
  claim (result is not none) == is_accepted(self, route)
  claim if result is not none {
    every bite in route { words.is_listed(bite.word) }
  }

  // Every bite counts, once and in order, and throws the ant by its length.
  claim if result is some(finish) {
    finish.bites == @bites + route and ends_on(@ant.x, @ant.y, route, finish.ant)
  }

  // The seeds that are left are those that it never landed on.
  claim if result is some(finish) {
    every seed: Spot {
      finish.seeds.has(seed) == (@seeds.has(seed) and not lands_on(@ant.x, @ant.y, route, seed))
    }
  }

  // Each bitten square held a letter and is now a hole, and no other has changed.
  claim if result is some(finish) {
    every spot: Spot {
      if digs_up(@ant.x, @ant.y, route, spot) {
        @ground.at(spot) is some(:letter(_)) and finish.ground.at(spot) == :hole
      } else {
        finish.ground.at(spot) == @ground.at(spot)
      }
    }
  }

  first = route.first() else return self
  next = try @after_bite(first)
  next.after(route[1..])
}

// Taking bites one at a time, as a player does, comes to the same as replaying them all.
pub proof fn replays(start: Game, route: [Bite], reached: Game, bite: Bite, longer: [Bite]) {
  require identical(start.after(route), some(reached)), longer == route + [bite]
  claim identical(start.after(longer), reached.after([bite]))

  if route.first() is some(first) and start.after_bite(first) is some(next) {
    replays(next, route[1..], reached, bite, longer[1..])
  }
}

// Whatever is bitten, the ant never comes down beside a spider, or where a waking toad can reach.
pub proof fn is_never_eaten(game: Game, bite: Bite, predator: Spot) {
  require game.refusal(bite) is none

  spec across = (game.landing(bite.facing, bite.word.size).x - predator.x).abs()
  spec down = (game.landing(bite.facing, bite.word.size).y - predator.y).abs()
  claim if game.ground.at(predator) == :spider { across > 1 or down > 1 }
  claim if game.ground.at(predator) == :toad and game.bites.size % 2 == 0 {
    across + down > 2 or (across > 0 and down > 0)
  }
}
