import ../rules/model
import ../rules/solver
import ../rules/words

// Stars are saved under a level's name.
expect Set.of(levels.map(each_level => each_level.name)).size == 20

test "each route is in everyday words, and no route is shorter" {
  puzzle = levels[each(0..20)].checked()
  expect puzzle.route.all(bite => words.is_everyday(bite.word))
  expect solver.shortest_route(puzzle.start, :whole_list)?.size == puzzle.par()
}

test "par is the fewest bites that a plain search can win in" {
  puzzle = levels[each(0..20)].checked()
  expect model.fewest_bites(puzzle.start, limit: puzzle.par()) == puzzle.par()
}

test "following the hints gets home in par, in everyday words" {
  puzzle = levels[each(0..20)].checked()
  var game = copy puzzle.start
  while solver.best_bite(game) is some(bite) {
    expect words.is_everyday(bite.word)
    game.bite(bite)
  }

  expect game.is_won() and game.bites.size == puzzle.par()
}
