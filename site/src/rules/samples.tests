// The boards, routes and levels that tests share, and short ways to write more of them.
import ./board { Board }
import ./game { Bite, Game }
import ./grid { Direction }
import ./link
import ./made { Made }
import ./maps { read_map }
import ./stride { strides_of }

pub const bare = ". . .\n. . .\n. . ."

pub const hop = """
  . . . . . . .
  T A N @ ~ ~ ^
  . . . . . . .
  """

pub const detour = """
  . . . O . . .
  . . . G . . .
  T A N @ ~ ~ ^
  . . . . . . .
  . . . . . . .
  . . . I . . .
  . . . T . . .
  """

pub const long_way = "north GO, south IT, west ANT"

// No emoji has more bytes than this one.
pub const longest_emoji = "👩🏽‍❤️‍💋‍👨🏿"

pub fn game_on(map: Str) -> Game { read_map(map) else panic("the map can't be read") }

pub fn board_of(map: Str) -> Board {
  rows = map.lines().map(line => line.bytes.filter(byte => byte != ' '))
  Board.from_bytes(concat([[u8(rows[0].size), u8(rows.size)], rows.flat_map(row => row)]))
    else panic("the map isn't a board")
}

pub fn map_of(board: Board) -> Text {
  board.rows.map(row => row.map(piece => "{Char(piece.symbol())}").join(" ")).join("\n")
}

pub fn west(word: Str) -> Bite { Bite { facing: :west, word } }

// A route reads like "north GO, west ANT".
pub fn route_of(text: Str) -> List<Bite> {
  text.split(',').list().map(part => {
    [direction, word] = part.words().list() else panic("a bite needs a direction and a word")
    Bite { facing: Direction.from_name(direction) else panic("there's no such direction"), word }
  })
}

pub fn made_of(name: Str, map: Str, route: Str) -> Made {
  Made.checked(name, board_of(map), strides_of(route_of(route))) else panic("it isn't a level")
}

// The address that opens this level.
pub fn link_to(name: Str, map: Str, route: Str) -> Text {
  "/#{link.write(made_of(name, map, route))}"
}

pub fn board_in(address: Str) -> Text? {
  link.read(address[2..]).map(shared => map_of(shared.board))
}
