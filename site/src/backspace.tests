// Taking back letters while drawing.
import test_tabs { BrowserTab }
import ./rules/board { Board, hop, map_of }
import ./workshop { open_editor, press_keys, saved_draft, square }

with test_tabs

fn second_row(tab: BrowserTab) -> Text { saved_draft(tab).lines()[1] }

test "Backspace goes back through a run of letters, and rubs out once Undo has ended the run" {
  tab = open_editor(hop)
  press_keys(tab, "down p i g s backspace")
  expect second_row(tab) == "P I G @ ~ ~ ^" and square(tab) == "Column 4, row 2: Ant"
  press_keys(tab, "backspace backspace")
  expect second_row(tab) == "P A N @ ~ ~ ^" and square(tab) == "Column 2, row 2: A"
  tab.click("Undo")
  expect second_row(tab) == "P I N @ ~ ~ ^"
  tab.press("backspace")
  expect second_row(tab) == "P . N @ ~ ~ ^"
}

test "Backspace takes back letters that were typed over each other at the edge" {
  tab = open_editor()
  press_keys(tab, "down down down down down / a b c")
  for expected in ["row 7: B", "row 7: Moss", "row 6: Moss"] {
    tab.press("backspace")
    expect square(tab) == "Column 1, {expected}"
  }

  expect saved_draft(tab) == map_of(Board.blank())
}
