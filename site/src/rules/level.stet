// A level, which can't exist without a route that wins it.
import ./game { Bite, Game }

pub type Level {
  pub readonly name: Text,
  pub readonly tip: Text,
  pub readonly start: Game,
  pub readonly route: List<Bite>,
}
  claim @start.after(@route) is some(finish) and finish.is_won()

// Plays the route through, and returns none unless it gets the ant home with every seed.
pub fn Level.checked(name: Str, tip: Str, start: Game, route: [Bite]) -> Level? {
  finish = try start.after(route)
  if not finish.is_won() { return none }
  Level { name, tip, start, route }
}

pub fn Level.par(self) -> Int { @route.size }
