// The board that's being drawn, every earlier one since the page loaded, and whether the ant has
// got home on it since it last changed.
import extra/undo { History }
import ./board { Board }
import ./game { Bite }
import ./hints { Shortcut }
import ./made { Made }
import ./tally { Stride }

pub type Draft {
  pub readonly board: Board,
  history: History<Board>,
  pub readonly way_home: List<Stride>? = none,
  pub readonly named: Made? = none,
}
  // A draft only has a link to its own board, by the way that the ant last got home on it.
  claim if @named is some(shared) { shared.board == @board and @way_home == shared.route }

pub fn Draft.new(board: Board) -> Draft {
  claim result.board == board and result.way_home is none

  Draft { board, history: History<Board>.new(max_steps: Size.max_items()) }
}

// Drawing what's already there is no change, so it leaves nothing to undo.
pub fn Draft.change(edit self, next: Board) {
  claim @board == next
  claim if next == old @board { identical(self, old self) } else { @way_home is none }

  if next == @board { return }
  @named = none
  @way_home = none
  @history.record(@board)
  @board = next
}

pub fn Draft.can_undo(self) -> Bool { @history.can_undo() }

pub fn Draft.undo(edit self) {
  claim identical(self, old self) or @way_home is none

  if not @can_undo() { return }
  @named = none
  @way_home = none
  @history.undo(edit @board)
}

pub fn Draft.note_home(edit self, bites: [Bite]) {
  claim @board == old @board and @way_home?.size == bites.size

  @named = none
  @way_home = made.strides_of(bites)
}

// The draft is left with no link unless the name is allowed, and the ant has got home.
pub fn Draft.name(edit self, name: Str) {
  claim @board == old @board and @way_home == old @way_home
  claim if @named is some(shared) { shared.level.name == name }

  @named = Made.checked(name, @board, @way_home else return)
}

// Whether the ant could get home in fewer bites than it did. Returns none until it has.
pub fn Draft.shortcut(self) -> Shortcut? {
  hints.shortcut(try @board.start(), (try @way_home).size)
}
