// A level, which can't exist without a route that wins it.
import ./game { Bite, Game, ends_on, lands_on }
import ./grid { Spot }
import ./words

pub type Level {
  // Stars, bites and hints are kept under this. It's the name, unless a player made the level.
  pub readonly id: Text,
  pub readonly name: Text,
  pub readonly tip: Text,
  pub readonly start: Game,
  pub readonly route: List<Bite>,
}
  claim wins(@start, @route)

fn wins(start: Game, route: [Bite]) -> Bool {
  start.after(route) is some(finish) and finish.is_won()
}

// Plays the route through, and returns none unless it gets the ant home with every seed.
pub fn Level.checked(name: Str, tip: Str, start: Game, route: [Bite], id: Str? = none) -> Level? {
  claim (result is not none) == (start.after(route) is some(finish) and finish.is_won())
  claim if result is some(made) { identical(made.start, start) and made.route == route }
  claim if result is some(made) { made.name == name and made.id == (id else name) }

  if not wins(start, route) { return none }
  Level { id: id else name, name, tip, start, route }
}

pub fn Level.par(self) -> Int { @route.size }

// What a route that wins has done, said without `is_won` or `after`.
pub proof fn route_gets_home(level: Level) {
  spec ant = level.start.ant
  claim every bite in level.route { words.is_listed(bite.word) }
  claim every seed in level.start.seeds { lands_on(ant.x, ant.y, level.route, seed) }
  claim any nest: Spot {
    level.start.ground.at(nest) == :nest and ends_on(ant.x, ant.y, level.route, nest)
  }
}
