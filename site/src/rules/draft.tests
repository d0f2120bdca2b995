import random
import ./grid { Spot }
import ./maps { read_map }
import ./model
import ./samples { board_of, hop, map_of, route_of }

test "Undo goes back through every change, however many, and skips what changed nothing" {
  var draft = Draft(Board.blank()), earlier = List<Board>()
  for step in 0..1500 {
    earlier.push(draft.board)
    next = draft.board.with_piece(Spot { x: step % 9, y: 0 }, :letter(u8(65 + step % 26)))
    for _ in 0..2 { draft.change(next) }
  }

  for expected in reverse earlier {
    expect draft.can_undo()
    draft.undo()
    expect draft.board == expected
  }

  expect not draft.can_undo()
}

test "a change takes the link away, even if it's undone, until the ant gets home again" {
  var draft = Draft(board_of(hop))
  draft.name("Hop")
  expect draft.named is none
  draft.note_home(route_of("west ANT"))
  draft.name("Hop")
  draft.change(board_of(hop))
  expect draft.named?.level.par() == 1

  draft.change(draft.board.with_piece(Spot { x: 0, y: 0 }, :puddle))
  draft.undo()
  draft.name("Hop")
  expect draft.board == board_of(hop) and draft.named is none
}

test "a slide spoils a way home with an edge, a web or a toad, and sliding back mends it" {
  (map, direction) = each(
    (hop, Direction.east),
    (hop, Direction.west),
    ("T A N @ ~ ~ ^\n. . . . . . .\n. . . . . . #", Direction.south),
    ("T A N @ ~ ~ ^\n. . . . . . .\n. . . . . . .\n. . . . . . &", Direction.south),
  )
  var draft = Draft(board_of(map))
  draft.note_home(route_of("west ANT"))
  draft.name("Hop")
  draft.slide(direction)
  expect draft.way_home() is none and draft.named is none and draft.shortcut() is none
  draft.name("Hop")
  expect draft.named is none

  draft.slide(direction.opposite())
  expect draft.way_home()?.size == 1 and draft.named is none
}

// Rolls a map's text, without a Board.
fn rolled(map: Str, direction: Direction) -> Text {
  rows = map.lines()
  match direction {
    :north => (rows[1..] + rows[..1]).join("\n")
    :south => (rows[rows.size - 1..] + rows[..rows.size - 1]).join("\n")
    :west => rows.map(row => row[1..] + row[..1]).join("\n")
    :east => rows.map(row => row[row.size - 1..] + row[..row.size - 1]).join("\n")
  }
}

test "after any slides, there's a link just when the maker's own words still get home" {
  var offered = 0, refused = 0
  for variety in 0..200 {
    var rng = random.new(variety), map = model.crowded_map(variety)
    var game = model.crowded_game(variety)
    while rng.choice(model.next_games(game)) is some(next) { game = next }
    if not game.is_won() { continue }
    var draft = Draft(board_of(map))
    draft.note_home(game.bites)
    for _ in 0..12 {
      direction = Direction.all[rng.below(4)]
      draft.slide(direction)
      map = rolled(map, direction)
      expect map_of(draft.board).replace(" ", "") == map

      is_home = read_map(map)?.after(game.bites)?.is_won() == true
      par = if is_home { some(game.bites.size) } else { none }
      expect draft.way_home()?.size == par and draft.named is none
      draft.name("Walk")
      expect draft.named?.level.par() == par
      if is_home { offered += 1 } else { refused += 1 }
    }
  }

  expect offered > 100 and refused > 100
}
