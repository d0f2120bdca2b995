// A board as a player draws it, which may still lack its ant or its nest.
import codec
import random { Rng }
import ./game { Game }
import ./grid { Direction, Spot }
import ./ground { Ground, Letter, Square }
import ./words

pub const fewest_squares = 3
pub const most_columns = 13
pub const most_rows = 11

pub type Columns = Int where fewest_squares <= it <= most_columns
pub type Rows = Int where fewest_squares <= it <= most_rows

pub type Piece = letter(Letter) | moss | puddle | hole | spider | toad | seed | nest | ant

// The ant and the seeds stand on moss.
pub fn Piece.square(self) -> Square {
  match self {
    :letter(letter) => :letter(letter)
    :moss | :seed | :ant => :moss
    :puddle => :puddle
    :hole => :hole
    :spider => :spider
    :toad => :toad
    :nest => :nest
  }
}

fn Piece.is_unique(self) -> Bool { self is :ant | :nest }

pub type Board { pub readonly rows: List<List<Piece>> }
  claim is_board(@rows)

// It's a rectangle of an allowed size, with at most one ant and one nest.
spec fn is_board(rows: [List<Piece>]) -> Bool {
  3 <= rows.size <= 11
    and 3 <= rows[0].size <= 13
    and (every row in rows { row.size == rows[0].size })
    and every piece in [Piece.ant, :nest] {
      every spot: Spot {
        every other: Spot {
          spot == other or not (holds(rows, spot, piece) and holds(rows, other, piece))
        }
      }
    }
}

pub fn Board.blank() -> Board {
  claim result.width() == 9 and result.height() == 7
  claim every spot: Spot { result.at(spot) is none | some(:moss) }

  Board { rows: List.filled(7, List.filled(9, Piece.moss)) }
}

pub fn Board.width(self) -> Columns { @rows[0].size }
pub fn Board.height(self) -> Rows { @rows.size }

pub fn Board.at(self, spot: Spot) -> Piece? {
  if not (0 <= spot.y < @rows.size and 0 <= spot.x < @rows[spot.y].size) { return none }
  @rows[spot.y][spot.x]
}

pub fn Board.with_piece(self, spot: Spot, piece: Piece) -> Board {
  require @at(spot) is not none
  claim result.at(spot) == piece

  // A second ant or nest moves the first, leaving moss, and nothing else changes.
  claim every other: Spot {
    other == spot
      or result.at(other)
        == if piece is :ant | :nest and @at(other) == piece { some(:moss) } else { @at(other) }
  }

  var rows = @rows.map(row => {
    row.map(was => if piece.is_unique() and was == piece { Piece.moss } else { was })
  })

  rows[spot.y][spot.x] = piece
  Board { rows }
}

pub fn Board.resized(self, width: Columns, height: Rows) -> Board {
  claim result.width() == width and result.height() == height
  claim every spot: Spot {
    result.at(spot) is none or result.at(spot) == (@at(spot) else :moss)
  }

  Board {
    rows: List.filled_by(height, y => List.filled_by(width, x => @at(Spot { x, y }) else :moss)),
  }
}

// Every piece moves one square, and what goes off one edge comes back at the opposite one.
pub fn Board.slid(self, direction: Direction) -> Board {
  claim result.width() == @width() and result.height() == @height()
  claim every spot: Spot {
    @at(spot) is none or result.at(slides_to(self, spot, direction)) == @at(spot)
  }

  (width, height) = (@width(), @height())
  rows = List.filled_by(height, y => List.filled_by(width, x => {
    @rows[wrapped(y - direction.dy, height)][wrapped(x - direction.dx, width)]
  }))

  // Each piece came from a square of its own, so there's still at most one ant and one nest.
  prove every piece: Piece {
    every spot: Spot {
      if holds(rows, spot, piece) {
        holds(@rows, slides_to(self, spot, direction.opposite()), piece)
      }
    }
  }

  Board { rows }
}

// The place is at most one square beyond either end.
fn wrapped(place: Int, size: Int) -> Int {
  if place < 0 { size - 1 } else if place == size { 0 } else { place }
}

spec fn slides_to(board: Board, spot: Spot, direction: Direction) -> Spot {
  match direction {
    :north => Spot { ..spot, y: if spot.y == 0 { board.height() - 1 } else { spot.y - 1 } }
    :east => Spot { ..spot, x: if spot.x == board.width() - 1 { 0 } else { spot.x + 1 } }
    :south => Spot { ..spot, y: if spot.y == board.height() - 1 { 0 } else { spot.y + 1 } }
    :west => Spot { ..spot, x: if spot.x == 0 { board.width() - 1 } else { spot.x - 1 } }
  }
}

// A slide loses nothing, since the opposite one brings back the same board.
pub proof fn slides_back(board: Board, direction: Direction) {
  claim board.slid(direction).slid(direction.opposite()) == board
}

// Each letter comes up about as often as it does in the everyday words, and none is left out.
const filler_text = words.everyday.join("") + "ABCDEFGHIJKLMNOPQRSTUVWXYZ"
const filler: List<Letter> = filler_text.bytes.filter_map(byte => Letter.of(byte))

pub fn Board.filled(self, edit rng: Rng) -> Board {
  claim every spot: Spot {
    if @at(spot) == :moss {
      result.at(spot) is some(:letter(_))
    } else {
      result.at(spot) == @at(spot)
    }
  }

  letters = List.filled_by(
    most_rows,
    _ => List.filled_by(most_columns, _ => filler[rng.below(filler.size)]),
  )
  Board {
    rows: List.filled_by(@height(), y => List.filled_by(@width(), x => {
      if @rows[y][x] == :moss { Piece.letter(letters[y][x]) } else { @rows[y][x] }
    })),
  }
}

pub fn Board.ground(self) -> Ground {
  Ground { rows: @rows.map(row => row.map(piece => piece.square())) }
}

// These are in reading order.
pub fn Board.spots_of(self, piece: Piece) -> List<Spot> { spots_in(@rows, piece) }

spec fn holds(rows: [List<Piece>], spot: Spot, piece: Piece) -> Bool {
  0 <= spot.y < rows.size and 0 <= spot.x < rows[spot.y].size and rows[spot.y][spot.x] == piece
}

fn spots_in(rows: [List<Piece>], piece: Piece) -> List<Spot> {
  claim every spot: Spot { result.has(spot) == holds(rows, spot, piece) }

  var spots = List<Spot>()
  for y, row in rows {
    for x, found in row {
      if found == piece { spots.push(Spot { x, y }) }
    }
  }

  spots
}

pub fn Board.has(self, piece: Piece) -> Bool {
  claim result == any spot: Spot { @at(spot) == piece }

  not @spots_of(piece).is_empty()
}

pub fn Board.is_all_moss(self) -> Bool {
  claim result == every spot: Spot { @at(spot) is none | some(:moss) }

  for y in 0..@height() {
    for x in 0..@width() {
      if @at(Spot { x, y }) != :moss { return false }
    }
  }

  true
}

// The game that's played on this board. Returns none unless it has an ant and a nest.
pub fn Board.start(self) -> Game? {
  claim (result is not none) == (@has(:ant) and @has(:nest))
  claim if result is some(game) { is_start_of(self, game) }

  if not @has(:nest) { return none }
  Game.start(@ground(), try @spots_of(:ant).first(), @spots_of(:seed))
}

// Whether the game has just what was drawn, on every square, and nothing has been bitten.
pub spec fn is_start_of(board: Board, game: Game) -> Bool {
  game.bites.is_empty() and board.at(game.ant) == :ant and every spot: Spot {
    game.seeds.has(spot) == (board.at(spot) == :seed) and match board.at(spot) {
      some(:letter(letter)) => game.ground.at(spot) == :letter(letter)
      some(:moss | :seed | :ant) => game.ground.at(spot) == :moss
      some(:puddle) => game.ground.at(spot) == :puddle
      some(:hole) => game.ground.at(spot) == :hole
      some(:spider) => game.ground.at(spot) == :spider
      some(:toad) => game.ground.at(spot) == :toad
      some(:nest) => game.ground.at(spot) == :nest
      none => game.ground.at(spot) is none
    }
  }
}

// These are the symbols of a map. Links are made of them, so they may never change.
pub fn Piece.symbol(self) -> u8 {
  match self {
    :letter(letter) => letter
    :moss => '.'
    :puddle => '~'
    :hole => '_'
    :spider => '#'
    :toad => '&'
    :seed => '*'
    :nest => '^'
    :ant => '@'
  }
}

pub fn Piece.from_symbol(symbol: u8) -> Piece? {
  claim every piece: Piece { (result == piece) == (piece.symbol() == symbol) }

  match symbol {
    'A'..='Z' => :letter(symbol)
    '.' => :moss
    '~' => :puddle
    '_' => :hole
    '#' => :spider
    '&' => :toad
    '*' => :seed
    '^' => :nest
    '@' => :ant
    else => none
  }
}

// The width, the height, and then each square's symbol in reading order.
pub spec fn spells(bytes: [u8], board: Board) -> Bool {
  width = board.width()
  bytes.size == 2 + width * board.height()
    and bytes[0] == width
    and bytes[1] == board.height()
    and every i in 0..bytes.size - 2 { bytes[2 + i] == board.rows[i / width][i % width].symbol() }
}

pub fn Board.bytes(self) -> List<u8> {
  claim spells(result, self)

  width = @width()
  symbols = List.filled_by(width * @height(), i => @rows[i / width][i % width].symbol())
  concat([[u8(width), u8(@height())], symbols])
}

// Returns none unless these are just what `bytes` gives for some board.
pub fn Board.from_bytes(bytes: [u8]) -> Board? {
  claim every board: Board {
    if spells(bytes, board) { result == board }
  }

  width = try Columns.of(try bytes.get(0))
  height = try Rows.of(try bytes.get(1))
  symbols = bytes[2..]
  if symbols.size != width * height { return none }
  if symbols.any(symbol => Piece.from_symbol(symbol) is none) { return none }
  rows = List.filled_by(height, y => List.filled_by(width, x => {
    Piece.from_symbol(symbols[y * width + x]) else panic("a symbol was checked, and is unknown")
  }))

  if is_repeated(rows, :ant) or is_repeated(rows, :nest) { return none }
  Board { rows }
}

fn is_repeated(rows: [List<Piece>], piece: Piece) -> Bool {
  claim result == any spot: Spot {
    any other: Spot {
      spot != other and holds(rows, spot, piece) and holds(rows, other, piece)
    }
  }

  spots = spots_in(rows, piece)
  spots.any(spot => spot != spots[0])
}

// A board as text, to store it or to store things under it.
pub fn Board.code(self) -> Text { codec.base64_url(@bytes()) }

pub fn Board.from_code(code: Str) -> Board? {
  Board.from_bytes(try codec.from_base64_exact(code, codec.base64_url_safe))
}

pub proof fn reads_back(board: Board) {
  claim Board.from_bytes(board.bytes()) == board and Board.from_code(board.code()) == board
}

// No two boards have the same bytes.
pub proof fn spells_one(bytes: [u8], one: Board, other: Board) {
  require spells(bytes, one), spells(bytes, other)
  claim one == other

  prove every y in 0..one.height() { one.rows[y] == other.rows[y] } by {
    prove every x in 0..one.width() { one.rows[y][x] == other.rows[y][x] } by {
      spec i = y * one.width() + x
      prove i / one.width() == y and i % one.width() == x and i < bytes.size - 2
    }
  }
}
