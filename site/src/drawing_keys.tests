// Whether a key is for the board, or for the control that has the focus.
import test_tabs { BrowserTab, css }
import ./rules/board { hop }
import ./workshop { open_editor, press_keys, saved_draft, size, square }

with test_tabs

fn top_row(tab: BrowserTab) -> Text { saved_draft(tab).lines()[0] }

test "once a list that was clicked has closed, the drawing keys draw" {
  set_time_limit(120s)
  tab = open_editor(hop)
  tab.click("Columns")
  press_keys(tab, "down down down enter")
  press_keys(tab, "right right 4 right q")
  expect top_row(tab) == ". . # Q . . . . . ." and square(tab) == "Column 5, row 1: Moss"

  tab.click("Rows")
  press_keys(tab, "escape 6")
  expect size(tab) == "10 by 3" and top_row(tab) == ". . # Q * . . . . ."
}
