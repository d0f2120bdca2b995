import ./grid { Spot }

test "Undo goes back through every change, however many, and skips what changed nothing" {
  var draft = Draft(Board.blank()), earlier = List<Board>()
  for step in 0..1500 {
    earlier.push(draft.board)
    next = draft.board.with_piece(Spot { x: step % 9, y: 0 }, :letter(u8(65 + step % 26)))
    for _ in 0..2 { draft.change(next) }
  }

  for expected in reverse earlier {
    expect draft.can_undo()
    draft.undo()
    expect draft.board == expected
  }

  expect not draft.can_undo()
}
