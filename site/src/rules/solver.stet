// Searches for a way home. The chart only proposes a route, which is then played by the rules.
import ./chart { Chart, Move, Vocabulary, square_of, stop_of }
import ./game { Bite, Game }
import ./grid { Spot }
import ./ground { Ground }

pub fn safe_bites(game: Game, vocabulary: Vocabulary) -> List<Bite> {
  if game.is_won() { return [] }
  chart.bites_from(game.ground, game.ant, game.are_toads_awake(), vocabulary)
}

// A bit for each of the chart's squares. Unlike a BitSet, this can be part of a key.
data Squares { bits: List<u16> }

fn Squares.new(floor: Ground, spots: [Spot]) -> Squares {
  var squares = Squares { bits: List.filled((floor.width() * floor.height()).ceil_div(16), u16(0)) }
  for spot in spots { squares.add(square_of(floor, spot)) }
  squares
}

fn bit_for(square: Int) -> u16 { u16(1) << (square % 16) }

fn Squares.has(self, square: Int) -> Bool { (@bits[square / 16] & bit_for(square)) != 0 }
fn Squares.add(edit self, square: Int) { @bits[square / 16] |= bit_for(square) }
fn Squares.remove(edit self, square: Int) { @bits[square / 16] &= ~bit_for(square) }

// Two games that agree on all of this have the same future.
data Position { ant: Int, seeds: Squares, holes: Squares, are_toads_awake: Bool }

fn position_of(game: Game) -> Position {
  floor = game.ground
  Position {
    ant: square_of(floor, game.ant),
    seeds: Squares(floor, game.seeds),
    holes: Squares(floor, floor.spots().filter(spot => floor.at(spot) == :hole)),
    are_toads_awake: game.are_toads_awake(),
  }
}

fn Position.stop(self) -> Int { stop_of(@ant, @are_toads_awake) }

// Returns none if a hole is in the way.
fn Position.after(self, move: Move) -> Position? {
  if @holes.has(move.landing) or move.bitten.any(square => @holes.has(square)) { return none }
  var next = Position { ..self, ant: move.landing, are_toads_awake: not @are_toads_awake }
  next.seeds.remove(move.landing)
  for square in move.bitten { next.holes.add(square) }
  next
}

// The start of a route, as the move that was chosen at each stop. It can't be finished in fewer
// than `least` bites in all.
data Lead { least: Int, choices: List<u8>, position: Position }

// Of routes that are equally short, this finds the one whose bites come first in the chart.
fn is_better(lead: Lead, other: Lead) -> Bool {
  if lead.least == other.least { lead.choices < other.choices } else { lead.least < other.least }
}

// How much more work a search may do, counted in the bites that it tries.
pub data Effort { left: Int }
pub data GaveUp {}

// This takes about a third of a second on a computer, which leaves room for a slow phone.
pub const patience = Effort { left: 100_000 }

// Making the largest chart takes about as long as trying this many bites.
const chart_cost = 500

fn Effort.spend(edit self, amount: Int) {
  if amount > @left { fail GaveUp {} }
  @left -= amount
}

// The fewest bites that win from here, or none if it takes more than `limit` or no bites do.
pub fn search(
  start: Game,
  vocabulary: Vocabulary,
  edit effort: Effort,
  limit: Int = Int.max_value(),
) -> List<Bite>? {
  effort.spend(chart_cost)
  ways = Chart(start, vocabulary)
  var leads = Heap<Lead>(), seen = Set<Position>()
  leads.push(try lead_to(position_of(start), [], ways), is_better)
  while leads.pop(is_better) is some(lead) and lead.least <= limit {
    if lead.least == lead.choices.size { return route_of(lead.choices, start, ways) }
    if seen.has(lead.position) { continue }
    seen.add(lead.position)
    for choice, move in ways.moves[lead.position.stop()] {
      next = lead.position.after(move) else continue
      effort.spend(1)
      leads.push(lead_to(next, concat([lead.choices, [u8(choice)]]), ways) else continue, is_better)
    }
  }

  none
}

// Searches for as long as it takes, so it's not for a board that a player drew.
pub fn shortest_route(start: Game, vocabulary: Vocabulary) -> List<Bite>? {
  var effort = Effort { left: Int.max_value() }
  search(start, vocabulary, edit effort) catch _ { panic("a search ran for years") }
}

// Returns none if the chart shows that there's no way on.
fn lead_to(take position: Position, take choices: List<u8>, ways: Chart) -> Lead? {
  left = try ways.least_bites(position.stop(), seed => position.seeds.has(seed))
  Lead { least: choices.size + left, choices, position }
}

fn route_of(choices: [u8], start: Game, ways: Chart) -> List<Bite> {
  var game = copy start
  for choice in choices {
    stop = stop_of(square_of(game.ground, game.ant), game.are_toads_awake())
    game.bite(ways.moves[stop][choice].bite) catch _ { panic("a charted bite was refused") }
  }

  if not game.is_won() { panic("a charted route doesn't get home") }
  game.bites[start.bites.size..]
}

// The next bite of a shortest way home. It only turns to rare words where they save a bite.
pub fn suggest(game: Game, edit effort: Effort) -> Bite? {
  shortest = try search(game, :whole_list, edit effort)

  // A rare word is better than no hint.
  plain = search(game, :everyday, edit effort, limit: shortest.size) catch _ { none }
  (plain else shortest).first()
}
