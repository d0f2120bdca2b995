import ./model
import ./samples { game_on }

// Fails if the search gives up.
pub fn best_bite(game: Game) -> Bite? {
  var effort = patience
  suggest(game, edit effort)
}

fn route_on(map: Str, vocabulary: Vocabulary) -> Text? {
  route = try shortest_route(game_on(map), vocabulary)
  route.map(bite => bite.word).join(" ")
}

test "each length that spells a word and lands safely is a bite" {
  bites = safe_bites(game_on("S E B T A @ . . ~ . ."), :whole_list)
  expect bites.map(bite => bite.word) == ["AT", "BEAT", "BEAST"]
}

test "the search takes one long bite in place of two short ones" {
  expect route_on("C O T A @ N O . ^", :everyday) == "COAT"
}

test "a route can bite letters that it has flown over" {
  expect route_on("T A C @ O N * . ^", :everyday) == "ACT NO"
}

test "there's no route if a seed can't be reached" {
  expect route_on("T A C @ O N . * ^", :whole_list) is none
  expect best_bite(game_on("T A C @ O N . * ^")) is none
}

test "a rare word is suggested where no other will do" {
  expect route_on("K U A @ . . ^", :everyday) is none
  expect best_bite(game_on("K U A @ . . ^")) == Bite { facing: :west, word: "AUK" }
}

test "the search agrees with a plain one, on boards with and without a way home" {
  set_time_limit(120s)
  var solved = 0
  for variety in 0..1000 {
    game = model.crowded_game(variety)
    expect safe_bites(game, :whole_list).size == model.next_games(game).size
    route = shortest_route(game, :whole_list)
    expect route?.size == model.fewest_bites(game)
    if route is some(bites) {
      expect game.after(bites)?.is_won() == true
      solved += 1
    }
  }

  expect 500 <= solved <= 950
}

test "two ways to the same square are told apart by the holes that they leave" {
  map = """
    T O A E T A N S A
    T T T N S N E T O
    O N T A A T O ^ A
    O H N O A O A H O
    S A * E @ O T E N
    O A O A O A N T T
    E N T N N T H T O
    N T A H S T A & H
    O A E A S E N N A
    """
  expect route_on(map, :whole_list) == "TO AS NO ANT"
}

// No small board is known on which two routes differ in just these ways, so they're set up by hand.
test "positions are told apart by their seeds, and by whether the toads are awake" {
  expect position_of(game_on("@ * ^")) != position_of(game_on("@ . ^"))

  var bitten = game_on("T A C @ . . . ^ . . &")
  bitten.bite(Bite { facing: :west, word: "CAT" })
  fresh = game_on("_ _ _ . . . @ ^ . . &")
  expect bitten.ground == fresh.ground and bitten.ant == fresh.ant
  expect position_of(bitten) != position_of(fresh)
}

test "a board that's full of words is ruled out at once, if none of them can reach the nest" {
  var game = game_on(model.chessboard())
  expect best_bite(game)?.word.size == 3
  game.bite(Bite { facing: :west, word: "NEON" })
  expect shortest_route(game, :whole_list) is none
}
