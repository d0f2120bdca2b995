import ./model
import ./samples { board_of, detour, hop, long_way, longest_emoji, made_of, route_of }
import ./stride { strides_of }

// Writes a link that's well formed, whatever its route does.
pub fn forged(name: Str, map: Str, route: Str) -> Text {
  strides = strides_of(route_of(route))
  bytes = concat([[u8(strides.size)], strides.map(byte_of), board_of(map).bytes(), name])
  seal(version + codec.base64_url(bytes))
}

const every_piece = """
  . . # . . . .
  & _ . . . . .
  . . . . . . .
  . . ^ . . . .
  . . . . . . .
  . . * . @ O N
  . . A . . . .
  . . T . . . .
  """

// These were written by the first version. Never change them: people have links like them.
test "links that were shared earlier still open" {
  (text, name, map, par) = each(
    (
      "1AQ8HAy4uLi4uLi5UQU5Afn5eLi4uLi4uLlpvw6sncyA8Yj5ob3A8L2I-ICYgNTAlICMx5358a3af",
      "Zoë's <b>hop</b> & 50% #1",
      hop,
      1,
    ),
    (
      "1AwgKDwcHLi4uTy4uLi4uLkcuLi5UQU5Afn5eLi4uLi4uLi4uLi4uLi4uLi5JLi4uLi4uVC4uLkxvbmc4c644d74",
      "Long",
      detour,
      3,
    ),
    (
      "1AgkKBwguLiMuLi4uJl8uLi4uLi4uLi4uLi4uLl4uLi4uLi4uLi4uLi4uKi5AT04uLkEuLi4uLi5ULi4uLuifuw352c60a9",
      "蟻",
      every_piece,
      2,
    ),
  )
  opened = read(text) else panic("the link was refused")
  expect opened.level.name == name and opened.board == board_of(map) and opened.level.par() == par
}

test "a link is refused if it's cut short anywhere, or any character is changed, lost or added" {
  text = write(made_of("Long", detour, long_way))
  expect read(text)?.level.name == "Long"
  for at in 0..text.size {
    (before, after) = (text[..at], text[at + 1..])
    expect read(before) is none and read(before + after) is none
    for code in 32..127 {
      other = "{Char(u8(code))}"
      expect read(before + other + text[at..]) is none and read(text + other) is none
      expect code == text[at] or read(before + other + after) is none
    }
  }
}

test "a link that's well formed is refused if its route doesn't get home, or it has no name" {
  expect read(forged("Hop", hop, "west ANT")) == made_of("Hop", hop, "west ANT")
  expect read(forged("Hop", hop, each("east ANT", "west AN", "west ANT, west ANT"))) is none
  expect read(forged(each("", "x".repeat(31)), hop, "west ANT")) is none
}

test "no bytes make reading panic, even with the right checksum" (at: u8, byte: u8, size: u8) {
  var bytes = pack(made_of("Long", detour, long_way))
  bytes[at % bytes.size] = byte
  for kept in [bytes.size, size % bytes.size] {
    if read(seal(version + codec.base64_url(bytes[..kept]))) is some(opened) {
      expect opened.board.start()?.after(opened.level.route)?.is_won() == true
    }
  }
}

test "the largest level's link is short, and has only characters that need no escaping" {
  shared = made_of(longest_emoji.repeat(30), model.thicket, model.thicket_route)
  text = write(shared)
  expect read(text) == shared and text.size < 1700
  expect text.bytes.all(byte => byte is 'a'..='z' | 'A'..='Z' | '0'..='9' | '-' | '_')
}

test "a link doesn't have the route's words, even when it's decoded" {
  text = write(made_of("Long", detour, long_way))
  expect text == write(made_of("Long", detour, "north GO, south IT, west TAN"))
  decoded = codec.from_base64(text[1..text.size - checksum_size]) else panic("it isn't base64")
  for word in ["GO", "IT", "ANT", "north", "south", "west"] { expect not decoded.contains(word) }
}
