// The forest floor: what is on each square, and where the predators can reach.
import ./grid { Spot }

pub type Letter = u8 where 'A' <= it <= 'Z'
pub type Square = letter(Letter) | moss | nest | hole | puddle | spider | toad

// Whether the square would bear the ant.
pub fn Square.is_firm(self) -> Bool { self is :letter(_) | :moss | :nest }

pub data Ground { rows: List<List<Square>> }

pub fn Ground.height(self) -> Int { @rows.size }
pub fn Ground.width(self) -> Int { @rows.first()?.size else 0 }

// Returns none beyond the edge of the clearing.
pub fn Ground.at(self, spot: Spot) -> Square? {
  if not (0 <= spot.y < @rows.size and 0 <= spot.x < @rows[spot.y].size) { return none }
  @rows[spot.y][spot.x]
}

pub fn Ground.letter_at(self, spot: Spot) -> Letter? {
  if @at(spot) is some(:letter(letter)) { letter } else { none }
}

pub fn Ground.set(edit self, spot: Spot, square: Square) {
  require @at(spot) is not none
  claim @at(spot) == square
  claim every other: Spot { other == spot or @at(other) == (old self).at(other) }

  @rows[spot.y][spot.x] = square
}

// Every spot, in reading order.
pub fn Ground.spots(self) -> List<Spot> {
  var spots = List<Spot>()
  for y, row in @rows {
    for x in 0..row.size { spots.push(Spot { x, y }) }
  }

  spots
}

const web_offsets: List<(Int, Int)> = [
  (-1, -1), (0, -1), (1, -1), (-1, 0), (1, 0), (-1, 1), (0, 1), (1, 1),
]

const tongue_offsets: List<(Int, Int)> = [
  (0, -2), (0, -1), (-2, 0), (-1, 0), (1, 0), (2, 0), (0, 1), (0, 2),
]

// A spider's web covers the eight squares around it.
pub fn Ground.is_webbed(self, spot: Spot) -> Bool { @is_near(spot, :spider, web_offsets) }

// A toad's tongue reaches two squares along its row and its column.
pub fn Ground.is_in_tongue_reach(self, spot: Spot) -> Bool { @is_near(spot, :toad, tongue_offsets) }

fn Ground.is_near(self, spot: Spot, predator: Square, offsets: [(Int, Int)]) -> Bool {
  offsets.any(((dx, dy)) => @at(Spot { x: spot.x + dx, y: spot.y + dy }) == predator)
}
