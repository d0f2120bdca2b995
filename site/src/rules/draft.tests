import ./board { board_of, hop }
import ./grid { Spot }
import ./made { route_of }

test "Undo goes back through every change, however many, and skips what changed nothing" {
  var draft = Draft(Board.blank()), earlier = List<Board>()
  for step in 0..1500 {
    earlier.push(draft.board)
    next = draft.board.with_piece(Spot { x: step % 9, y: 0 }, :letter(u8(65 + step % 26)))
    for _ in 0..2 { draft.change(next) }
  }

  for expected in reverse earlier {
    expect draft.can_undo()
    draft.undo()
    expect draft.board == expected
  }

  expect not draft.can_undo()
}

test "a change takes the link away, even if it's undone, until the ant gets home again" {
  var draft = Draft(board_of(hop))
  draft.name("Hop")
  expect draft.named is none
  draft.note_home(route_of("west ANT"))
  draft.name("Hop")
  draft.change(board_of(hop))
  expect draft.named?.level.par() == 1

  draft.change(draft.board.with_piece(Spot { x: 0, y: 0 }, :puddle))
  draft.undo()
  draft.name("Hop")
  expect draft.board == board_of(hop) and draft.named is none
}
