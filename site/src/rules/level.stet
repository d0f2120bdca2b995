// A level, which can't exist without a route that wins it.
import ./game { Bite, Game }

pub type Level {
  pub readonly name: Text,
  pub readonly tip: Text,
  pub readonly start: Game,
  pub readonly route: List<Bite>,
}
  claim wins(@start, @route)

fn wins(start: Game, route: [Bite]) -> Bool {
  start.after(route) is some(finish) and finish.is_won()
}

// Plays the route through, and returns none unless it gets the ant home with every seed.
pub fn Level.checked(name: Str, tip: Str, start: Game, route: [Bite]) -> Level? {
  claim (result is not none) == (start.after(route) is some(finish) and finish.is_won())
  claim if result is some(made) { identical(made.start, start) and made.route == route }

  if not wins(start, route) { return none }
  Level { name, tip, start, route }
}

pub fn Level.par(self) -> Int { @route.size }
