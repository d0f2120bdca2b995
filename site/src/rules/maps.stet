// Reads a forest floor from a drawing in text, in which spaces separate the squares.
//
//     A to Z  a letter     .  moss     @  the ant, on moss     *  a seed, on moss
//     ^       the nest     ~  puddle   #  a spider             &  a toad             _  a hole
import ./board { Piece }
import ./game { Game }
import ./grid { Spot }
import ./ground { Ground, Square }

// Returns none unless the map is a rectangle of those symbols, with one ant.
pub fn read_map(map: Str) -> Game? {
  var rows = List<List<Square>>(), ants = List<Spot>(), seeds = List<Spot>()
  for y, line in map.lines() {
    var row = List<Square>()
    for x, symbol in line.bytes.filter(byte => byte != ' ') {
      piece = try Piece.from_symbol(symbol)
      row.push(piece.square())
      if piece == :ant { ants.push(Spot { x, y }) }
      if piece == :seed { seeds.push(Spot { x, y }) }
    }

    rows.push(row)
  }

  [ant] = ants else return none
  if rows.any(row => row.size != rows[0].size) { return none }
  Game.start(Ground { rows }, ant, seeds)
}

expect read_map("A Z . @ * ^ ~ # & _")?.ground.rows
  == [[:letter('A'), :letter('Z'), :moss, :moss, :moss, :nest, :puddle, :spider, :toad, :hole]]

expect read_map("A @\n* ^")?.seeds == [Spot { x: 0, y: 1 }]
expect read_map(each("", "A B", "@ @", "@ A\nB", "@ ?")) is none
