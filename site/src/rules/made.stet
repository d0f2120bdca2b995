// A level that a player made, which can't exist without a route that gets home on its very board.
import unicode
import ./board { Board, is_start_of }
import ./game { Bite, Game }
import ./level { Level }
import ./stride { Stride, is_spelling, strides_of }
import ./words

pub const longest_name = 30

// One character can take any number of accents. This has room for thirty of the longest emoji.
pub const most_name_bytes = 1050

pub fn is_name(text: Str) -> Bool {
  text.size <= most_name_bytes
    and not unicode.trim(text).is_empty()
    and unicode.grapheme_count(text) <= longest_name
}

// Each bite takes at least two squares, so no board has room for more.
const most_bites = board.most_columns * board.most_rows / words.shortest

const id_prefix = "board/"
const tip = "A player drew this level, and got home in par. There may be a shorter way."

pub type Made {
  pub readonly board: Board,
  pub readonly route: List<Stride>,
  pub readonly level: Level,
}
  claim is_start_of(@board, @level.start) and is_spelling(@level.route, @route)
  claim @level.id == id_of(@board)
  claim @level.name.size <= most_name_bytes and @route.size <= most_bites

// A made level is known by its board alone.
pub fn id_of(drawn: Board) -> Text { id_prefix + drawn.code() }

pub fn is_made(id: Str) -> Bool { id.starts_with(id_prefix) }

// Returns none unless the name is allowed, and the route gets the ant home on this board.
pub fn Made.checked(name: Str, drawn: Board, route: [Stride]) -> Made? {
  claim if result is some(made) {
    made.level.name == name and made.board == drawn and made.route == route
  }

  if not is_name(name) or route.size > most_bites { return none }
  start = try drawn.start()
  bites = try spelled(start, route)
  if strides_of(bites) != route { return none }
  Made { board: drawn, route, level: try Level.checked(name, tip, start, bites, id: id_of(drawn)) }
}

// Whether the route would make a level of this board, which then only needs a name.
pub fn gets_home(drawn: Board, route: [Stride]) -> Bool {
  claim every name: Text {
    if is_name(name) { result == (Made.checked(name, drawn, route) is not none) }
  }

  Made.checked("Draft", drawn, route) is not none
}

// Finds a word for each stride. Any will do, since they all leave the same game.
fn spelled(start: Game, route: [Stride]) -> List<Bite>? {
  var game = copy start
  for stride in route {
    letters = game.letters_ahead(stride.facing)
    if stride.length > letters.size { return none }
    word = try words.unscramble(letters[..stride.length])
    game.bite(Bite { facing: stride.facing, word }) catch _ { return none }
  }

  game.bites
}

// Two made levels share their stars, bites and hints just when they have the same board.
pub proof fn is_known_by_its_board(one: Board, other: Board) {
  claim (id_of(one) == id_of(other)) == (one == other)
  claim is_made(id_of(one))

  if one.bytes() == other.bytes() { board.spells_one(one.bytes(), one, other) }
}
