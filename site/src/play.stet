// The level that's being played, and everything that the player can do in it.
import ./kept
import ./levels/campaign
import ./paint/flight { Flight }
import ./progress
import ./rules/aim { Aim }
import ./rules/attempt { Attempt }
import ./rules/game { Game }
import ./rules/grid { Direction, Spot }
import ./rules/hints { Hint }
import ./rules/level { Level }
import ./rules/made
import ./rules/score
import ./rules/solver
import ./rules/tally { Tally }
import ./rules/turn { Turn }
import ./shelf
import ./sound

pub var level = kept.last_open() else next_to_play()

pub var is_drawing = kept.was_drawing()

var turn = first_turn(kept.attempt_on(@level).game)
var hint_tally = kept.attempt_on(@level).hints

// A letter that was just typed, but isn't among those ahead.
pub var missed_letter: u8? = none

// The last bite, for as long as it's being shown.
pub var flight: Flight? = none

// What the player has been told about this position.
pub var hint: Hint? = none

pub live game = @turn.game
pub live aim = @turn.aim
pub live is_shown = @turn.is_shown()
pub live is_won = @game.is_won()
pub live is_home = @is_won and @flight is none
pub live hints_taken = @hint_tally.size()
pub live stars = score.stars_for(@hints_taken)
pub live letters = @game.letters_ahead(@aim.facing)
pub live word = @aim.word(@game)
pub live preview = @turn.preview()
pub live is_ready = @preview?.verdict is some(:ready(_))
pub live is_stuck = not @is_won and solver.safe_bites(@game, :whole_list).is_empty()

// A flight hides the preview, so none may be shown while a word is being spelled.
tested claim @flight is none or @aim.picks.is_empty()

task note_first_level { kept.set_last_open(@level.id) }

// Otherwise the next move would keep its bites and hints again. Another tab may have removed it.
task leave_removed_level {
  run while not @is_drawing and made.is_made(@level.id) and shelf.find(@level.id) is none

  open(next_to_play())
}

fn next_to_play() -> Level {
  (progress.first_unfinished() else campaign.levels[0]).checked()
}

// The ant faces the way that its last bite left it.
fn first_turn(position: Game) -> Turn {
  Turn(position, position.bites.last()?.facing else Aim.opening(position).facing)
}

// Every move ends here, which clears away whatever the last one left on the screen.
fn set_turn(next: Turn) {
  if next.aim.picks.size > @aim.picks.size { sound.pick(next.aim.picks.size) }
  @turn = next
  @missed_letter = none
  @flight = none
}

// A bite, Undo and Restart end here.
fn move_to(next: Turn) {
  set_turn(next)
  @hint = none
  keep()
}

fn keep() {
  kept.save(@level, Attempt { game: @game, hints: @hint_tally })
  kept.set_last_open(if @is_won { none } else { @level.id })
}

pub fn mark_shown() { @turn.mark_shown() }

pub fn face(facing: Direction) {
  if not @is_won and facing != @aim.facing { set_turn(Turn(@game, facing)) }
}

pub fn toggle_letter(distance: Int) {
  if @is_won { return }
  var next = copy @turn
  next.toggle(distance)
  set_turn(next)
}

pub fn type_letter(letter: u8) {
  if @is_won { return }
  var next = copy @turn
  if next.add_letter(letter) { set_turn(next) } else { @missed_letter = letter }
}

pub fn erase_letter() {
  if @aim.picks.last() is some(distance) { toggle_letter(distance) }
}

pub fn clear_word() { set_turn(Turn(@game, @aim.facing)) }

// A press on the previewed landing bites. Any other in line turns the ant, and picks that letter.
pub fn press_square(spot: Spot) {
  if @is_ready and @preview?.landing == spot { return take_bite() }
  (facing, distance) = @game.ant.bearing(spot) else return
  face(facing)
  toggle_letter(distance)
}

pub fn take_bite() {
  var next = copy @turn
  if not next.bite() { return }
  jump = Flight { before: @game, aim: @aim, landing: next.game.ant }
  move_to(next)
  if @is_won { progress.record(@level, @stars) }
  sound.snap(@is_won)
  if not prefers_stillness() { fly(jump) }
}

pub fn prefers_stillness() -> Bool { Window.matches_media("(prefers-reduced-motion: reduce)") }

// Any other move cuts the flight short, so a quick typist never has to wait.
action fly(jump: Flight) {
  restart if running

  @flight = jump
  start = await Window.next_frame()
  loop {
    now = await Window.next_frame()
    share = (now - start) / 1000.0 / jump.seconds()
    if share < 1.0 and edit @flight is some(shown) { shown.progress = share } else { break }
  }

  @flight = none
}

pub fn undo_bite() {
  facing = @game.bites.last()?.facing else return
  move_to(Turn(attempt.undo(@level, @game), facing))
}

pub fn take_hint() {
  if @is_won { return }
  next = hints.next_hint(@level.start, @game, @hint)
  @hint = next
  @hint_tally.note(@game.bites, next)
  keep()
  match next {
    :nudge(suggested) | :withheld(suggested) => set_turn(Turn(@game, suggested.facing))
    :answer(suggested) => {
      set_turn(Turn(@game, suggested.facing))
      for letter in suggested.word.bytes { type_letter(letter) }
    }
    :go_back(_) | :unsure => clear_word()
  }
}

// This isn't a move, so it saves no attempt over one that another tab is making.
pub fn open(puzzle: Level) {
  resumed = kept.attempt_on(puzzle)
  @level = puzzle
  set_turn(first_turn(resumed.game))
  @hint_tally = resumed.hints
  @hint = none
  @is_drawing = false
  kept.set_last_open(puzzle.id)
  kept.set_drawing(false)
}

pub fn draw() {
  @is_drawing = true
  kept.set_drawing(true)
}

pub fn restart() {
  if @is_won { @hint_tally = Tally() }
  move_to(first_turn(@level.start))
}
