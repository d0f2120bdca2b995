// Opens, plays, makes and removes made levels at random in two tabs, and compares the level list
// with a plain account of what it should show. Every level has the same name as a numbered one.
import random { Rng }
import test_tabs { BrowserTab, css }
import ./editor_helpers { name_it, set_draft, try_route }
import ./helpers { choose, open_small_game, play_route, remove_row, shelved, tally }
import ./rules/samples { detour, link_to, long_way, route_of }

with test_tabs

type Step = open_link | make | choose_row | bite | hint | remove | reload | switch_tab

// These differ by one square, and are all played in the same way.
const boards: List<Text> = [detour, "Q" + detour[1..], "~" + detour[1..]]
const way = route_of(long_way)

// `hinted` has the number of bites that had been taken at each hint.
data Record { bites: Int = 0, hinted: Set<Int> = Set() }
data Listed { board: Int, name: Text, par: Int, stars: Int = 0, record: Record = Record {} }

// A tab shows its own record until it opens the level again.
data Seat { tab: BrowserTab, open: Listed? = none }
data Session { seat: Seat, other_seat: Seat, listed: List<Listed> = [] }

fn Session.row_of(self, drawn: Int) -> Int? { @listed.find_where(level => level.board == drawn) }

fn Session.list(edit self, drawn: Int, name: Str, par: Int) {
  earlier = if @row_of(drawn) is some(row) {
    @listed.remove(row)
  } else {
    Listed { board: drawn, name, par }
  }

  @listed.insert(0, Listed { ..earlier, name, par })
}

fn Session.note_move(edit self, take moved: Listed) {
  edit level = @listed[@row_of(moved.board) else panic("an open level isn't listed")]
  is_home = moved.record.bites == way.size
  level.record = if is_home { Record {} } else { moved.record }
  if is_home {
    level.stars = max(level.stars, if moved.record.hinted.is_empty() { 3 } else { 2 })
  }

  @seat.open = if is_home { none } else { moved }
}

// Returns false if the step can't be taken just now.
fn Session.play(edit self, step: Step, edit rng: Rng) -> Bool {
  (tab, drawn) = (@seat.tab, rng.below(boards.size))
  name = ["First Snap", "Packed Lunch"][rng.below(2)]
  (route, par) = if rng.chance(0.5) { (long_way, 3) } else { ("west ANT", 1) }
  some_row = if @listed.is_empty() { none } else { some(rng.below(@listed.size)) }
  match step {
    :open_link => {
      tab.visit(link_to(name, boards[drawn], route))
      @list(drawn, name, par)
      @seat.open = @listed[0]
    }
    :make => {
      set_draft(tab, boards[drawn])
      choose(tab, "Make a level")
      try_route(tab, route)
      _ = name_it(tab, name)
      @list(drawn, name, par)
      @seat.open = none
    }
    :choose_row => {
      row = some_row else return false
      tab.click("Levels")
      tab.click(css(".made li:nth-child({row + 1}) .choice"))
      @seat.open = @listed[row]
    }
    :bite => {
      var moved = copy (@seat.open else return false)
      play_route(tab, [way[moved.record.bites]])
      moved.record.bites += 1
      @note_move(moved)
    }
    :hint => {
      var moved = copy (@seat.open else return false)
      if moved.record.hinted.has(moved.record.bites) { return false }
      tab.click("Hint")
      moved.record.hinted.add(moved.record.bites)
      @note_move(moved)
    }
    :remove => {
      row = some_row else return false
      remove_row(tab, row + 1)
      removed = @listed.remove(row).board
      if @seat.open?.board == removed { @seat.open = none }
      if @other_seat.open?.board == removed { @other_seat.open = none }
    }
    :reload => {
      tab.reload()
      if @seat.open is some(level) and @row_of(level.board) is some(row) {
        @seat.open = @listed[row]
      }
    }
    :switch_tab => {
      tab.hide()
      @seat = replace(edit @other_seat, copy @seat)
      @seat.tab.show()
    }
  }

  true
}

fn Session.check(self) {
  expect shelved(@seat.tab) == @listed.map(level => {
    level.name
      + (if level.record == Record {} { "" } else { " Under way" })
      + "*".repeat(level.stars)
  })

  level = @seat.open else return
  hints = if level.record.hinted.is_empty() { "" } else { ", Hints {level.record.hinted.size}" }
  expect tally(@seat.tab) == "Bites {level.record.bites}, Par {level.par}{hints}"
}

test "whatever is done with one made level, no other level's stars, bites or hints change" {
  set_time_limit(5m)
  var rng = random.new(each(0..2)), taken = Set<Step>(), most_stars = 0
  seats = List.filled_by(2, _ => Seat { tab: open_small_game(320, 480) })
  var session = Session { seat: seats[0], other_seat: seats[1] }
  session.other_seat.tab.hide()

  // Bites come more often, so that levels get finished.
  steps = Step.all + List.filled(5, Step.bite)
  for _ in 0..110 {
    step = steps[rng.below(steps.size)]
    if not session.play(step, edit rng) { continue }
    taken.add(step)
    most_stars = max(most_stars, session.listed.sum(level => level.stars))
    session.check()
  }

  expect taken.size == Step.all.size and most_stars > 0
  tab = session.seat.tab
  tab.click("Levels")
  expect tab.is_visible("0 of 60 stars") and tab.count(css(".choices .under-way")) == 0
}

test "random steps in the editor and in a try never make the page panic" {
  set_time_limit(120s)
  tab = open_small_game(320, 480)
  set_draft(tab, detour)
  choose(tab, "Make a level")
  if each(false, true) { try_route(tab, "west ANT") }
  tab.run_random_steps(60)
  expect tab.is_visible("Levels") or tab.count(css("dialog")) > 0
}
