// The board that's being drawn, and every earlier one since the page loaded.
import extra/undo { History }
import ./board { Board }

pub type Draft { pub readonly board: Board, history: History<Board> }

pub fn Draft.new(board: Board) -> Draft {
  Draft { board, history: History<Board>.new(max_steps: Size.max_items()) }
}

// Drawing what's already there is no change, so it leaves nothing to undo.
pub fn Draft.change(edit self, next: Board) {
  claim @board == next
  claim if next == old @board { identical(self, old self) }

  if next == @board { return }
  @history.record(@board)
  @board = next
}

pub fn Draft.can_undo(self) -> Bool { @history.can_undo() }

pub fn Draft.undo(edit self) { @history.undo(edit @board) }
