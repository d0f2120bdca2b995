// The board that's being drawn, its cursor, every earlier board since the page loaded, and whether
// the ant has got home on it since it last changed, other than by sliding.
import extra/undo { History }
import ./board { Board }
import ./game { Bite }
import ./grid { Direction, Spot }
import ./ground { Letter }
import ./hints { Shortcut }
import ./made { Made }
import ./stride { Stride, strides_of }

// How things stood before a letter was typed.
type Untyped { board: Board, cursor: Spot }
  claim @board.at(@cursor) is not none

pub type Draft {
  pub readonly board: Board,
  pub readonly cursor: Spot = Spot { x: 0, y: 0 },
  history: History<Board>,
  // The way that the ant last got home, which a slide may since have spoiled.
  pub readonly route: List<Stride>? = none,
  pub readonly named: Made? = none,
  // The run of letters that Backspace can take back. Any other move or change ends it.
  run: List<Untyped> = [],
}
  claim @board.at(@cursor) is not none

  // A draft only has a link to its own board, by the way that the ant last got home.
  claim if @named is some(shared) { shared.board == @board and @route == shared.route }

pub fn Draft.new(board: Board) -> Draft {
  claim result.board == board and result.route is none

  Draft { board, history: History<Board>.new(max_steps: Size.max_items()) }
}

// The cursor stops at the edge.
fn nearest_on(drawn: Board, spot: Spot) -> Spot {
  Spot { x: spot.x.clamp(0, drawn.width() - 1), y: spot.y.clamp(0, drawn.height() - 1) }
}

pub fn Draft.move_cursor(edit self, spot: Spot) {
  claim @board == old @board and @route == old @route
  claim if @board.at(spot) is not none { @cursor == spot }
  claim if @cursor == old @cursor { identical(self, old self) } else { @run.is_empty() }

  next = nearest_on(@board, spot)
  if next == @cursor { return }
  @end_run()
  @cursor = next
}

// Drawing what's already there is no change, so it leaves nothing to undo.
pub fn Draft.change(edit self, next: Board) {
  claim @board == next
  claim if next == old @board { identical(self, old self) } else { @route is none }
  claim next == old @board or @run.is_empty()

  if next == @board { return }
  @history.record(@board)
  @set_board(next)
}

fn Draft.set_board(edit self, next: Board) {
  @named = none
  @route = none
  @end_run()
  @cursor = nearest_on(next, @cursor)
  @board = next
}

pub fn Draft.type_letter(edit self, letter: Letter, onward: Direction) {
  claim @board == (old @board).with_piece(old @cursor, :letter(letter))
  claim @board == old @board or @route is none
  claim @run == old @run + [Untyped { board: old @board, cursor: old @cursor }]

  var run = replace(edit @run, [])
  run.push(Untyped { board: @board, cursor: @cursor })
  @change(@board.with_piece(@cursor, :letter(letter)))
  @move_cursor(@cursor.toward(onward, 1))
  @run = run
}

// This takes back the last letter of the run. With none, it rubs out the cursor's square.
pub fn Draft.backspace(edit self) {
  claim if (old @run).last() is some(earlier) {
    @board == earlier.board and @cursor == earlier.cursor and old @run == @run + [earlier]
  } else {
    @board == (old @board).with_piece(old @cursor, :moss) and @cursor == old @cursor
  }

  claim @board == old @board or @route is none

  var run = replace(edit @run, [])
  if run.pop() is some(earlier) {
    @change(earlier.board)
    @move_cursor(earlier.cursor)
  } else {
    @change(@board.with_piece(@cursor, :moss))
  }

  @run = run
}

pub spec fn Draft.has_run(self) -> Bool { not @run.is_empty() }

pub fn Draft.end_run(edit self) { @run.clear() }

// The route is kept even if this slide spoils it, since the next one may mend it.
pub fn Draft.slide(edit self, direction: Direction) {
  claim @board == (old @board).slid(direction) and @route == old @route
  claim if @board == old @board { identical(self, old self) } else { @named is none }
  claim @board == old @board or @run.is_empty()

  route = copy @route
  @change(@board.slid(direction))
  @route = route
}

// The route, if it gets home on the board as it now lies. A slide can put an edge across it, or
// bring a predator round beside a landing.
pub fn Draft.way_home(self) -> List<Stride>? {
  claim result
    == if @route is some(route) and made.gets_home(@board, route) { @route } else { none }

  route = try @route
  if made.gets_home(@board, route) { route } else { none }
}

pub fn Draft.can_undo(self) -> Bool { @history.can_undo() }

pub fn Draft.undo(edit self) {
  claim identical(self, old self) or (@route is none and @run.is_empty())

  if not @can_undo() { return }
  var earlier = copy @board
  @history.undo(edit earlier)
  @set_board(earlier)
}

pub fn Draft.note_home(edit self, bites: [Bite]) {
  claim @board == old @board and @route?.size == bites.size

  @named = none
  @route = strides_of(bites)
}

// The draft is left with no link unless the name is allowed, and it has a way home.
pub fn Draft.name(edit self, name: Str) {
  claim @board == old @board and @route == old @route
  claim if @named is some(shared) { shared.level.name == name }

  // Whenever Share is offered, any allowed name gets a link with the par that was shown.
  claim if made.is_name(name) { @named?.level.par() == (old self).way_home()?.size }

  @named = Made.checked(name, @board, @route else return)
}

// Whether the ant could get home in fewer bites than it did. Returns none with no way home.
pub fn Draft.shortcut(self) -> Shortcut? {
  hints.shortcut(try @board.start(), (try @way_home()).size)
}
