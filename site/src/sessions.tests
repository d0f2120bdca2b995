// Plays at random in two tabs, and compares each with a plain account of what it should show.
import random { Rng }
import test_tabs { BrowserTab, css }
import time { Date }
import ./helpers { ant, level_name, open_small_game, play_route, spelled, tally }
import ./levels/campaign
import ./levels/daily
import ./rules/game { Bite, Game }
import ./rules/level { Level }
import ./rules/solver
import ./rules/words

with test_tabs

type Step =
  | bite_well
  | bite_anyhow
  | hint
  | two_hints
  | undo
  | restart
  | reload
  | choose
  | switch_tab

// What the player has done on a level. A hint reads like "east 3, south 3: word".
data Record { bites: List<Bite> = [], hints: List<Text> = [] }

data Seat {
  tab: BrowserTab,
  level: Level,
  record: Record = Record {},
  has_asked_here: Bool = false,
}

fn Seat.game(self) -> Game {
  @level.start.after(@record.bites) else panic("a bite was refused")
}

data Session {
  seat: Seat,
  other_seat: Seat,
  records: Map<Text, Record> = Map(),
  finished: Set<Text> = Set(),
}

fn Session.go_to(edit self, level: Level) {
  @seat.level = level
  @seat.has_asked_here = false
  @seat.record = @records.get(level.name) else Record {}
}

// The last tab to move on a level is the one that's remembered.
fn Session.note_move(edit self, is_hint: Bool = false) {
  @seat.has_asked_here = is_hint
  is_home = @seat.game().is_won()
  @records[@seat.level.name] = if is_home { Record {} } else { @seat.record }
  if is_home { @finished.add(@seat.level.name) }
}

// Bites the same letters as this bite does, but as any word that they spell.
fn Session.bite_like(edit self, bite: Bite, edit rng: Rng) {
  var spellings = List<Text>()
  for listed in words.listed {
    if listed.bytes.sorted() == bite.word.bytes.sorted() { spellings.push(listed) }
  }

  word = rng.choice(spellings) else panic("the word isn't listed")
  @seat.tab.press("escape")
  play_route(@seat.tab, [Bite { ..bite, word }])
  @seat.record.bites.push(Bite { ..bite, word })
  @note_move()
}

fn Session.ask(edit self) {
  @seat.tab.click("Hint")
  best = solver.best_bite(@seat.game())
  kind = if best is none { "undo" } else if @seat.has_asked_here { "word" } else { "direction" }
  if kind == "word" {
    expect spelled(@seat.tab) == best?.word
  } else {
    expect spelled(@seat.tab) == ""
  }

  position = @seat.record.bites.map(bite => "{bite.facing.name} {bite.word.size}").join(", ")
  hint = "{position}: {kind}"
  if not @seat.record.hints.has(hint) { @seat.record.hints.push(hint) }
  @note_move(is_hint: true)
}

// Returns false if the step can't be taken just now.
fn Session.play(edit self, step: Step, levels: [Level], edit rng: Rng) -> Bool {
  (tab, game) = (@seat.tab, @seat.game())
  match step {
    :bite_well => @bite_like(solver.best_bite(game) else return false, edit rng)
    :bite_anyhow => {
      @bite_like(rng.choice(solver.safe_bites(game, :whole_list)) else return false, edit rng)
    }
    :hint | :two_hints => {
      if game.is_won() { return false }
      @ask()
      if step == :two_hints { @ask() }
    }
    :undo => {
      _ = @seat.record.bites.pop() else return false
      tab.click("Undo")
      @note_move()
    }
    :restart => {
      if game.bites.is_empty() { return false }
      tab.click("Restart")
      @seat.record.bites.clear()
      if game.is_won() { @seat.record.hints.clear() }
      @note_move()
    }
    :reload => {
      tab.reload()
      next = campaign.levels.first_where(puzzle => not @finished.has(puzzle.name))
      @go_to(if game.is_won() and next is some(puzzle) { puzzle.checked() } else { @seat.level })
      expect spelled(tab) == ""
    }
    :choose => {
      @go_to(levels[rng.below(levels.size)])
      tab.click("Levels")

      // The trail is listed first.
      begun = (levels[4..] + levels[..4])
        .map(level => level.name)
        .filter(name => (@records.get(name) else Record {}) != Record {})
      expect tab.texts(css(".choice:has(.under-way) .name")) == begun
      tab.click(css(".choice", showing: @seat.level.name))
      expect spelled(tab) == ""
    }
    :switch_tab => {
      tab.hide()
      @seat = replace(edit @other_seat, copy @seat)
      @seat.tab.show()
    }
  }

  true
}

fn Seat.check(self) {
  game = @game()
  expect level_name(@tab) == @level.name
  expect @tab.texts(css(".bitten li")) == @record.bites.map(bite => bite.word)
  expect ant(@tab).starts_with("The ant is in column {game.ant.x + 1}, row {game.ant.y + 1},")
  seeds = @level.start.seeds.size
  var figures = "Bites {game.bites.size}, Par {@level.par()}"
  if seeds > 0 { figures.add(", Seeds {seeds - game.seeds.size} of {seeds}") }
  hints = @record.hints.size
  if hints > 0 { figures.add(", Hints {hints}") }
  expect tally(@tab) == figures
  stars = if not game.is_won() { 0 } else if hints == 0 { 3 } else if hints <= 3 { 2 } else { 1 }
  expect @tab.count(css(".home .earned")) == stars
}

test "whatever is done in two tabs, each level is as the player left it, with each hint counted once" {
  set_time_limit(5m)
  levels = campaign.levels[..4].map(puzzle => puzzle.checked())
    + [daily.level_on(Date { year: 2027, month: 3, day: 1 })]
  var rng = random.new(each(0..3)), taken = Set<Step>()
  seats = List.filled_by(2, _ => Seat { tab: open_small_game(320, 480), level: levels[0] })
  var session = Session { seat: seats[0], other_seat: seats[1] }
  session.other_seat.tab.hide()
  for _ in 0..120 {
    step = Step.all[rng.below(Step.all.size)]
    if not session.play(step, levels, edit rng) { continue }
    taken.add(step)
    session.seat.check()
    session.other_seat.check()
  }

  expect taken.size == Step.all.size and session.finished.size > 0
}
