// The rules of a bite. Nothing but `Game.bite` can move the ant or damage the ground under it.
import ./grid { Direction, Spot }
import ./ground { Ground }
import ./words

pub data Bite { facing: Direction, word: Text }

// What makes a square unsafe to land on.
pub type Hazard = edge | hole | puddle | spider | toad

pub type Refusal = already_home | gap | wrong_letters | unlisted | unsafe_landing(Hazard)

pub type Game {
  pub readonly ground: Ground,
  pub readonly ant: Spot,
  // These are the seeds that the ant has yet to pick up.
  pub readonly seeds: List<Spot>,
  pub readonly bites: List<Bite>,
}
  // The ant is never in a hole, a puddle or a predator, or outside the clearing.
  claim can_stand(@ground, @ant)

fn can_stand(floor: Ground, spot: Spot) -> Bool {
  floor.at(spot) is some(square) and square.is_firm()
}

// Returns none if the ant couldn't stand there.
pub fn Game.start(floor: Ground, ant: Spot, seeds: [Spot]) -> Game? {
  if not can_stand(floor, ant) { return none }
  Game { ground: floor, ant, seeds, bites: [] }
}

pub fn Game.is_won(self) -> Bool { @ground.at(@ant) == :nest and @seeds.is_empty() }

// Toads watch the first landing, doze through the second, and so on.
pub fn Game.are_toads_awake(self) -> Bool { @bites.size % 2 == 0 }

// What would go wrong if the next bite landed the ant on this spot.
pub fn Game.hazard_at(self, spot: Spot) -> Hazard? {
  square = @ground.at(spot) else return :edge
  if square == :hole { return :hole }
  if square == :puddle { return :puddle }
  if square == :spider or @ground.is_webbed(spot) { return :spider }
  if square == :toad or (@are_toads_awake() and @ground.is_in_tongue_reach(spot)) { return :toad }
  none
}

// The letters that the jaws can reach, nearest first. They end at the first square that has none.
pub fn Game.letters_ahead(self, facing: Direction) -> List<u8> {
  claim result.size <= words.longest
  claim every i in 0..result.size { @ground.letter_at(@ant.toward(facing, i + 1)) == result[i] }
  claim result.size == words.longest
    or @ground.letter_at(@ant.toward(facing, result.size + 1)) is none

  var letters = List<u8>()
  for i in 0..words.longest {
    letter = @ground.letter_at(@ant.toward(facing, i + 1)) else break
    letters.push(letter)
  }

  letters
}

// Where a bite of this many letters would throw the ant. The page's preview is drawn from this.
pub fn Game.landing(self, facing: Direction, length: Int) -> Spot {
  @ant.toward(facing.opposite(), length)
}

pub fn Game.refusal(self, bite: Bite) -> Refusal? {
  length = bite.word.size
  letters = @letters_ahead(bite.facing)
  if @is_won() { return :already_home }
  if length > letters.size { return :gap }
  if not words.is_rearrangement(bite.word, letters[..length]) { return :wrong_letters }
  if not words.is_listed(bite.word) { return :unlisted }
  if @hazard_at(@landing(bite.facing, length)) is some(hazard) { return :unsafe_landing(hazard) }
  none
}

// Whether the spot is one of the `length` squares nearest the ant's jaws.
spec fn is_bitten(ant: Spot, facing: Direction, length: Int, spot: Spot) -> Bool {
  match facing {
    :north => spot.x == ant.x and 0 < ant.y - spot.y <= length
    :east => spot.y == ant.y and 0 < spot.x - ant.x <= length
    :south => spot.x == ant.x and 0 < spot.y - ant.y <= length
    :west => spot.y == ant.y and 0 < ant.x - spot.x <= length
  }
}

fn dig(edit floor: Ground, ant: Spot, facing: Direction, length: Size) {
  claim every spot: Spot {
    floor.at(spot)
      == if is_bitten(ant, facing, length, spot) { some(:hole) } else { (old floor).at(spot) }
  }

  for dug in 0..length {
    invariant every spot: Spot {
      floor.at(spot)
        == if is_bitten(ant, facing, dug, spot) { some(:hole) } else { (old floor).at(spot) }
    }

    floor.set(ant.toward(facing, dug + 1), :hole)
  }
}

pub fn Game.bite(edit self, bite: Bite) {
  spec before = old self
  spec length = bite.word.size

  // A bite counts just when it's a listed word, made of the nearest letters, with a safe landing.
  claim succeeds
    == (not before.is_won()
      and length <= before.letters_ahead(bite.facing).size
      and is_permutation(bite.word.bytes, before.letters_ahead(bite.facing)[..length])
      and words.is_listed(bite.word)
      and before.hazard_at(before.landing(bite.facing, length)) is none)
  claim if fails { identical(self, before) } else { @bites == before.bites + [bite] }

  // The ant goes one square for each letter, straight away from the bite, as was previewed.
  claim if succeeds { @ant.x == before.ant.x - bite.facing.dx * length }
  claim if succeeds { @ant.y == before.ant.y - bite.facing.dy * length }
  claim if succeeds { @ant == before.landing(bite.facing, length) }

  // Each bitten square held a letter, so none was a hole. Now each is, and no other has changed.
  claim if succeeds {
    every spot: Spot {
      if is_bitten(before.ant, bite.facing, length, spot) {
        before.ground.at(spot) is some(:letter(_)) and @ground.at(spot) == :hole
      } else {
        @ground.at(spot) == before.ground.at(spot)
      }
    }
  }

  // A seed is picked up by landing on it, and can't be lost in any other way.
  claim if succeeds {
    every seed: Spot {
      @seeds.has(seed) == (before.seeds.has(seed) and seed != @ant)
    }
  }

  if @refusal(bite) is some(reason) { fail reason }
  dig(edit @ground, @ant, bite.facing, bite.word.size)
  landing = @landing(bite.facing, bite.word.size)
  @ant = landing
  @seeds.retain(seed => seed != landing)
  @bites.push(bite)
}

// The game after all of these bites, or none if one is refused.
pub fn Game.after(self, route: [Bite]) -> Game? {
  first = route.first() else return self
  var game = self
  game.bite(first) catch _ { return none }
  game.after(route[1..])
}

// Whatever is bitten, the ant never comes down beside a spider, or where a waking toad can reach.
pub proof fn is_never_eaten(game: Game, bite: Bite, predator: Spot) {
  require game.refusal(bite) is none

  spec across = (game.landing(bite.facing, bite.word.size).x - predator.x).abs()
  spec down = (game.landing(bite.facing, bite.word.size).y - predator.y).abs()
  claim if game.ground.at(predator) == :spider { across > 1 or down > 1 }
  claim if game.ground.at(predator) == :toad and game.bites.size % 2 == 0 {
    across + down > 2 or (across > 0 and down > 0)
  }
}
