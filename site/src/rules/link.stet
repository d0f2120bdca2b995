// The part of a link that follows its `#`. People have these links, so the format may never change.
//
// It's "1", then these bytes in URL-safe base64, and then the CRC-32 of that text in hex:
//
//     the number of bites, a byte for each bite, the board's bytes, and the name in UTF-8
//
// A bite's byte has only its direction and length, so the route's words are nowhere in the link.
import codec
import crc
import ./board { Board }
import ./grid { Direction }
import ./made { Made }
import ./stride { Stride }

const version = "1"
const checksum_size = 8

table number_of(facing: Direction) -> Int {
  :north => 0
  :east  => 1
  :south => 2
  :west  => 3
}

table facing_of(number: Int) -> Direction {
  0    => :north
  1    => :east
  2    => :south
  else => :west
}

fn byte_of(stride: Stride) -> u8 { u8(4 * stride.length + number_of(stride.facing)) }
fn stride_of(byte: u8) -> Stride { Stride { facing: facing_of(byte % 4), length: byte / 4 } }

pub fn write(shared: Made) -> Text {
  // That leaves room in 2,000 characters for the longest name that a site can have.
  claim result.size <= 1700

  seal(version + codec.base64_url(pack(shared)))
}

// Returns none if the text is damaged, or its route doesn't get home.
pub fn read(text: Str) -> Made? {
  body = try (try unseal(text)).strip_prefix(version)
  unpack(try codec.from_base64_exact(body, codec.base64_url_safe))
}

fn pack(shared: Made) -> List<u8> {
  concat([
    [u8(shared.route.size)],
    shared.route.map(byte_of),
    shared.board.bytes(),
    shared.level.name,
  ])
}

fn unpack(bytes: [u8]) -> Made? {
  board_at = 1 + Int(try bytes.first())
  name_at = board_at + 2 + Int(try bytes.get(board_at)) * Int(try bytes.get(board_at + 1))
  if name_at > bytes.size { return none }
  drawn = try Board.from_bytes(bytes[board_at..name_at])
  Made.checked(try bytes[name_at..].utf8(), drawn, bytes[1..board_at].map(stride_of))
}

fn checksum_of(body: [u8]) -> Text {
  var sum = List<u8>()
  sum.put_be32(crc.crc32(0, body))
  codec.hex(sum)
}

fn seal(body: Str) -> Text { body + checksum_of(body) }

fn unseal(text: [u8]) -> List<u8>? {
  if text.size < checksum_size { return none }
  body = text[..text.size - checksum_size]
  if text[body.size..] == checksum_of(body).bytes { body } else { none }
}

// A link opens exactly the level that was shared, with its board, its name and its par.
pub proof fn opens(name: Str, drawn: Board, route: [Stride], shared: Made) {
  require Made.checked(name, drawn, route) == shared
  claim read(write(shared)) == shared

  codec.base64_round_trip(pack(shared), codec.base64_url_safe)
}

// Changing any one character of a link spoils it.
pub proof fn refuses_a_change(text: [u8], damaged: [u8], at: Int, byte: u8) {
  require unseal(text) is not none, 0 <= at < text.size, byte != text[at]
  require damaged == text.with_item_at(at, byte)
  claim unseal(damaged) is none

  spec size = text.size - checksum_size
  if at < size { crc.crc32_shows_change(0, text[..size], at, byte) }
}
