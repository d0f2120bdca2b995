// The draft, and everything that the player can do to it.
import random
import storage
import ./play
import ./rules/board { Board, Piece }
import ./rules/draft { Draft }
import ./rules/grid { Direction, Spot }
import ./rules/hints { Shortcut }
import ./rules/resizer { Extent, Resizer }
import ./shelf
import ./store

// Try it was refused, or a slide left the ant's last way home unplayable.
pub type Trouble = incomplete | spoiled

const draft_key = "draft"

var draft = Draft(stored_board() else Board.blank())
var resizer = Resizer()

// The way that a letter moves the cursor, which is east or south.
pub var typing = Direction.east

// What a press puts on a square. With none it only moves the cursor, ready for a letter.
pub var brush: Piece? = none

// This lasts until the next change or move.
pub var trouble: Trouble? = none

pub live drawn = @draft.board
pub live cursor = @draft.cursor
pub live par = @draft.way_home()?.size
pub live named = @draft.named
pub live can_undo = @draft.can_undo()

// There's one draft, so every tab follows it, and none can save an old one over newer work. A try
// goes on with the board that it began with.
live other_tabs = storage.watch(draft_key, on.outside_change: if not play.is_trying { catch_up() })

task note_home {
  run while play.is_trying and play.is_won

  @draft.note_home(play.game.bites)
}

fn stored_board() -> Board? { Board.from_code(try store.get(draft_key)) }

fn keep() { store.set(draft_key, @drawn.code()) }

// Every change to the board, and every move of the cursor, comes through here.
fn update<R>(step: fn(edit Draft) -> R) -> R {
  @trouble = none
  step(edit @draft)
}

// A change is saved at once, along with the size of any resize that it ends.
fn update_and_keep(step: fn(edit Draft)) {
  _ = @resizer.end()
  update(draft => step(edit draft))
  keep()
}

fn change(next: Board) { update_and_keep(draft => draft.change(next)) }

// This ends a resize too, unless it's only a press on the cursor's own square.
fn move_cursor(spot: Spot) {
  if spot != @cursor { end_resize() }
  update(draft => draft.move_cursor(spot))
}

fn catch_up() {
  latest = stored_board() else return
  update(draft => @resizer.follow(edit draft, latest))
}

pub fn open() {
  catch_up()
  @draft.end_run()
  play.draw()
}

// Whether the draft has a drawing that's kept nowhere else. It reads what's stored, since a try
// doesn't follow other tabs.
pub fn has_unlisted_drawing() -> Bool {
  latest = stored_board() else @drawn
  not latest.is_all_moss() and not shelf.has(latest)
}

pub fn open_copy(original: Board) {
  open()
  change(original)
}

pub fn move(direction: Direction) { move_cursor(@cursor.toward(direction, 1)) }
pub fn set_typing(direction: Direction) { @typing = direction }
pub fn set_brush(piece: Piece?) { @brush = piece }

pub fn press_square(spot: Spot) {
  move_cursor(spot)
  if @brush is some(piece) { place(piece) }
}

pub fn place(piece: Piece) {
  if piece is :letter(letter) {
    @brush = none
    update_and_keep(draft => draft.type_letter(letter, @typing))
  } else {
    change(@drawn.with_piece(@cursor, piece))
  }
}

pub fn backspace() { update_and_keep(draft => draft.backspace()) }

pub fn note_list_key(is_down: Bool) { @resizer.note_key(is_down) }

pub fn choose_size(extent: Extent) {
  if update(draft => @resizer.choose(edit draft, extent)) { keep() }
}

pub fn end_resize() {
  if @resizer.end() { keep() }
}

pub fn slide(direction: Direction) {
  // It saves the draft, and touches no level that's listed.
  claim never uses Storage.set except [keep]
  claim never uses shelf.add

  update_and_keep(draft => draft.slide(direction))
  if @draft.route is not none and @par is none { @trouble = :spoiled }
}

pub fn fill() {
  var rng = random.new(Random.below(1 << 30))
  change(@drawn.filled(edit rng))
}

pub fn clear() {
  change(Board.blank())
  move_cursor(Spot { x: 0, y: 0 })
}

pub fn undo() { update_and_keep(draft => draft.undo()) }

pub fn try_it() {
  if @drawn.start() is some(game) { play.try_out(game) } else { @trouble = :incomplete }
}

pub fn shortcut() -> Shortcut? { @draft.shortcut() }

pub fn name_level(name: Str) {
  @draft.name(name)
  shelf.add(@named else panic("a way home that was offered makes no level"))
}
