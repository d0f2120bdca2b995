import random
import ./maps { read_map }
import ./samples { board_of, detour, hop, map_of }

const everything = "A Z . ~\n_ # & *\n* ^ @ ."

test "a board starts the same game as its map does" {
  map = each(hop, detour, everything)
  expect board_of(map).start() == read_map(map) and map_of(board_of(map)) == map
}

expect board_of(each(". . .\n. @ .\n. . .", ". . .\n. ^ .\n. . .")).start() is none

test "each piece replaces what was there, and a second ant or nest moves the first" {
  (piece, map) = each(
    (Piece.ant, "@ Z . ~\n_ # & *\n* ^ . ."),
    (Piece.nest, "^ Z . ~\n_ # & *\n* . @ ."),
    (Piece.seed, "* Z . ~\n_ # & *\n* ^ @ ."),
  )
  expect map_of(board_of(everything).with_piece(Spot { x: 0, y: 0 }, piece)) == map
}

test "resizing cuts, or adds moss, at the right and the bottom" {
  expect map_of(board_of(everything).resized(3, 4)) == "A Z .\n_ # &\n* ^ @\n. . ."
  expect map_of(board_of(detour).resized(5, 3).resized(6, 3))
    == ". . . O . .\n. . . G . .\nT A N @ ~ ."
}

test "a slide moves every piece one square, and round to the opposite edge" {
  (direction, map) = each(
    (Direction.north, "_ # & *\n* ^ @ .\nA Z . ~"),
    (Direction.east, "~ A Z .\n* _ # &\n. * ^ @"),
    (Direction.south, "* ^ @ .\nA Z . ~\n_ # & *"),
    (Direction.west, "Z . ~ A\n# & * _\n^ @ . *"),
  )
  expect map_of(board_of(everything).slid(direction)) == map
  expect map_of(board_of(map).slid(direction.opposite())) == everything
}

test "Fill uses every letter, and the common ones most often" {
  var rng = random.new(1), letters = List<u8>()
  for _ in 0..300 { letters.extend(Board.blank().filled(edit rng).bytes()[2..]) }
  often = Map.of(letters, letter => (letter, letters.count(other => other == letter)))
  expect often.size == 26 and often.all((letter, _) => letter is 'A'..='Z')
  for common in "EAOTSR".bytes {
    for rare in "JQXZ".bytes {
      expect (often.get(common) else 0) > 5 * (often.get(rare) else 0)
    }
  }
}

test "bytes make no board if its size, a symbol or a second ant or nest is wrong" {
  (width, height, symbols) = each(
    (2, 3, "......"),
    (3, 2, "......"),
    (14, 3, ".".repeat(42)),
    (3, 12, ".".repeat(36)),
    (3, 3, "........"),
    (3, 3, ".........."),
    (3, 3, "....a...."),
    (3, 3, "@.......@"),
    (3, 3, "^^......."),
  )
  expect Board.from_bytes(concat([[u8(width), u8(height)], symbols])) is none
}
