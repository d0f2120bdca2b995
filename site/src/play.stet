// The level that's being played, or the draft that's being tried, and everything that the player
// can do in it.
import ./kept
import ./levels/campaign
import ./paint/flight { Flight }
import ./progress
import ./rules/aim { Aim }
import ./rules/attempt { Attempt }
import ./rules/game { Game }
import ./rules/grid { Direction, Spot }
import ./rules/hints { Hint }
import ./rules/level { Level }
import ./rules/made
import ./rules/score
import ./rules/solver
import ./rules/tally { Tally }
import ./rules/turn { Turn }
import ./shelf
import ./sound

// A draft that's being tried is no level yet, so nothing can be kept or counted for it.
type Activity = playing(Level) | drawing | trying

var first_level = kept.last_open() else next_to_play()
var activity = if kept.was_drawing() { Activity.drawing } else { Activity.playing(@first_level) }

// The game before its first bite.
pub var start = @first_level.start

var turn = first_turn(kept.attempt_on(@first_level).game)
var hint_tally = kept.attempt_on(@first_level).hints

// A letter that was just typed, but isn't among those ahead.
pub var missed_letter: u8? = none

// The last bite, for as long as it's being shown.
pub var flight: Flight? = none

// What the player has been told about this position.
pub var hint: Hint? = none

pub live level = if @activity is :playing(puzzle) { some(puzzle) } else { none }
pub live chapter = if @level is some(puzzle) { campaign.chapter_of(puzzle.id) } else { none }
pub live is_drawing = @activity is :drawing
pub live is_trying = @activity is :trying
pub live game = @turn.game
pub live aim = @turn.aim
pub live is_shown = @turn.is_shown()
pub live is_won = @game.is_won()
pub live is_home = @is_won and @flight is none
pub live hints_taken = @hint_tally.size()
pub live stars = score.stars_for(@hints_taken)
pub live letters = @game.letters_ahead(@aim.facing)
pub live word = @aim.word(@game)
pub live preview = @turn.preview()
pub live is_ready = @preview?.verdict is some(:ready(_))
pub live is_stuck = not @is_won and solver.safe_bites(@game, :whole_list).is_empty()

// A flight hides the preview, so none may be shown while a word is being spelled.
tested claim @flight is none or @aim.picks.is_empty()

task note_first_level {
  if @level is some(puzzle) { kept.set_last_open(puzzle.id) }
}

// Otherwise the next move would keep its bites and hints again. Another tab may have removed it.
task leave_removed_level {
  run while @level is some(puzzle) and made.is_made(puzzle.id) and shelf.find(puzzle.id) is none

  open(next_to_play())
}

fn next_to_play() -> Level {
  (progress.first_unfinished() else campaign.levels[0]).checked()
}

// The ant faces the way that its last bite left it.
fn first_turn(position: Game) -> Turn {
  Turn(position, position.bites.last()?.facing else Aim.opening(position).facing)
}

// Every new aim or position comes here, which clears away what the last one left on the screen.
fn set_turn(next: Turn) {
  if next.aim.picks.size > @aim.picks.size { sound.pick(next.aim.picks.size) }
  @turn = next
  @missed_letter = none
  @flight = none
}

// A bite, Undo and Restart end here. The hint was for the old position, and the new one is kept.
fn change_position(next: Turn) {
  set_turn(next)
  @hint = none
  keep()
}

fn keep() {
  puzzle = @level else return
  kept.save(puzzle, Attempt { game: @game, hints: @hint_tally })
  kept.set_last_open(if @is_won { none } else { puzzle.id })
}

pub fn mark_shown() { @turn.mark_shown() }

pub fn face(facing: Direction) {
  if not @is_won and facing != @aim.facing { set_turn(Turn(@game, facing)) }
}

pub fn toggle_letter(distance: Int) {
  if @is_won { return }
  var next = copy @turn
  next.toggle(distance)
  set_turn(next)
}

pub fn type_letter(letter: u8) {
  if @is_won { return }
  var next = copy @turn
  if next.add_letter(letter) { set_turn(next) } else { @missed_letter = letter }
}

pub fn erase_letter() {
  if @aim.picks.last() is some(distance) { toggle_letter(distance) }
}

pub fn clear_word() { set_turn(Turn(@game, @aim.facing)) }

// A press on the previewed landing bites. Any other in line turns the ant, and picks that letter.
pub fn press_square(spot: Spot) {
  if @is_ready and @preview?.landing == spot { return take_bite() }
  (facing, distance) = @game.ant.bearing(spot) else return
  face(facing)
  toggle_letter(distance)
}

pub fn take_bite() {
  var next = copy @turn
  if not next.bite() { return }
  jump = Flight { before: @game, aim: @aim, landing: next.game.ant }
  change_position(next)
  if @is_won and @level is some(puzzle) { progress.record(puzzle, @stars) }
  sound.snap(@is_won)
  if not prefers_stillness() { fly(jump) }
}

pub fn prefers_stillness() -> Bool { Window.matches_media("(prefers-reduced-motion: reduce)") }

// Any other move cuts the flight short, so a quick typist never has to wait.
action fly(jump: Flight) {
  restart if running

  @flight = jump
  takeoff = await Window.next_frame()
  loop {
    now = await Window.next_frame()
    share = (now - takeoff) / 1000.0 / jump.seconds()
    if share < 1.0 and edit @flight is some(shown) { shown.progress = share } else { break }
  }

  @flight = none
}

pub fn undo_bite() {
  facing = @game.bites.last()?.facing else return
  change_position(Turn(attempt.undo(@start, @game), facing))
}

pub fn take_hint() {
  if @is_won or @is_trying { return }
  next = hints.next_hint(@start, @game, @hint)
  @hint = next
  @hint_tally.note(@game.bites, next)
  keep()
  match next {
    :nudge(suggested) | :withheld(suggested) => set_turn(Turn(@game, suggested.facing))
    :answer(suggested) => {
      set_turn(Turn(@game, suggested.facing))
      for letter in suggested.word.bytes { type_letter(letter) }
    }
    :go_back(_) | :unsure => clear_word()
  }
}

// This isn't a move, so it saves no attempt over one that another tab is making.
pub fn open(puzzle: Level) {
  begin(:playing(puzzle), puzzle.start, kept.attempt_on(puzzle))
  kept.set_last_open(puzzle.id)
}

pub fn try_out(draft: Game) {
  begin(:trying, draft, Attempt { game: draft, hints: Tally() })
}

fn begin(next: Activity, from: Game, resumed: Attempt) {
  set_activity(next)
  @start = from
  set_turn(first_turn(resumed.game))
  @hint_tally = resumed.hints
  @hint = none
}

pub fn draw() { set_activity(:drawing) }

fn set_activity(next: Activity) {
  @activity = next
  kept.set_drawing(@level is none)
}

pub fn restart() {
  if @is_won { @hint_tally = Tally() }
  change_position(first_turn(@start))
}
