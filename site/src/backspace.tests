// Taking back letters while drawing.
import random { Rng }
import test_tabs { BrowserTab, css }
import ./editor_helpers { open_editor, saved_draft, set_draft, square }
import ./helpers { choose, press_keys }
import ./rules/board { Board }
import ./rules/samples { hop, map_of }

with test_tabs

fn second_row(tab: BrowserTab) -> Text { saved_draft(tab).lines()[1] }

test "Backspace goes back through a run of letters, and rubs out once Undo has ended the run" {
  tab = open_editor(hop)
  press_keys(tab, "down p i g s backspace")
  expect second_row(tab) == "P I G @ ~ ~ ^" and square(tab) == "Column 4, row 2: Ant"
  press_keys(tab, "backspace backspace")
  expect second_row(tab) == "P A N @ ~ ~ ^" and square(tab) == "Column 2, row 2: A"
  tab.click("Undo")
  expect second_row(tab) == "P I N @ ~ ~ ^"
  tab.press("backspace")
  expect second_row(tab) == "P . N @ ~ ~ ^"
}

test "Backspace takes back letters that were typed over each other at the edge" {
  tab = open_editor()
  press_keys(tab, "down down down down down / a b c")
  for expected in ["row 7: B", "row 7: Moss", "row 6: Moss"] {
    tab.press("backspace")
    expect square(tab) == "Column 1, {expected}"
  }

  expect saved_draft(tab) == map_of(Board.blank())
}

test "a try ends a run of letters, so Backspace then rubs out" {
  tab = open_editor(hop)
  press_keys(tab, "down p")
  for button in ["Try it", "Back to drawing"] { tab.click(button) }
  tab.press("backspace")
  expect second_row(tab) == "P . N @ ~ ~ ^" and square(tab) == "Column 2, row 2: Moss"
}

test "an arrow at the edge, and a look at Help, don't end a run of letters" {
  tab = open_editor(hop)
  press_keys(tab, "p up")
  for button in ["Help", "Close"] { tab.click(button) }
  tab.press("backspace")
  expect saved_draft(tab) == hop and square(tab) == "Column 1, row 1: Moss"
}

test "Help says what Backspace does" {
  tab = open_editor()
  tab.click("Help")
  expect tab.is_visible("Take back a letter just typed, or else rub out")
}

type Step =
  | letter
  | tapped_letter
  | backspace
  | arrow
  | piece
  | slide
  | switch_typing
  | undo
  | other_tab
  | visit_level

fn take_step(tab: BrowserTab, step: Step, edit rng: Rng) {
  way = ["up", "right", "down", "left"][rng.below(4)]
  letter = ["A", "B"][rng.below(2)]
  match step {
    :letter => tab.press(letter.lower_ascii())
    :tapped_letter => tab.click(css(".keypad button", text: letter))
    :backspace => tab.press("backspace")
    :arrow => tab.press(way)
    :piece => tab.press(["1", "8"][rng.below(2)])
    :slide => tab.press("shift+{way}")
    :switch_typing => tab.press("/")
    :undo => tab.press("ctrl+z")
    :other_tab => set_draft(tab, "Q" + saved_draft(tab)[1..])
    :visit_level => for name in ["First Snap", "Make a level"] { choose(tab, name) }
  }
}

// The cursor counts from 1, as the page does.
data Seen { map: Text, column: Int, row: Int }

fn seen_in(tab: BrowserTab) -> Seen {
  [column, row] = square(tab)
      .replace(",", "")
      .replace(":", "")
      .words()
      .list()
      .filter_map(word => { word.to_int() })
    else panic("the cursor isn't shown")
  Seen { map: saved_draft(tab), column, row }
}

fn rubbed_out(seen: Seen) -> Seen {
  at = (seen.row - 1) * (seen.map.lines()[0].size + 1) + (seen.column - 1) * 2
  Seen { ..seen, map: seen.map[..at] + "." + seen.map[at + 1..] }
}

test "after any steps, Backspace does what a plain account says, and is one change for Undo" {
  set_time_limit(5m)
  var rng = random.new(each(0..2)), taken = Set<Step>(), longest_run = 0
  tab = open_editor("A . ~\n. @ B\n^ A .")
  tab.reload()

  // What was seen before each letter of the run, and before each change.
  var run = List<Seen>(), history = List<Text>(), before = seen_in(tab)
  steps = Step.all + List.filled(5, Step.letter) + List.filled(5, Step.backspace)
  for _ in 0..90 {
    step = steps[rng.below(steps.size)]
    take_step(tab, step, edit rng)
    after = seen_in(tab)
    match step {
      :letter | :tapped_letter => run.push(before)
      :backspace => {
        longest_run = max(longest_run, run.size)
        expected = run.pop() else rubbed_out(before)
        expect after == expected
      }
      else => if after != before or step == :visit_level { run.clear() }
    }

    if step == :undo {
      expected = history.pop() else before.map
      expect after.map == expected
    } else if after.map != before.map {
      history.push(before.map)
    }

    taken.add(step)
    before = after
  }

  expect taken.size == Step.all.size and longest_run >= 3
}
