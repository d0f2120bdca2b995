// Choosing a size in Columns or Rows.
import test_tabs { BrowserTab }
import ./helpers { tab_to }
import ./workshop { open_editor, press_keys, saved_draft, size, square }

with test_tabs

const wide = """
  @ . . . . . . . . A B C D
  . . . . . . . . . E F G H
  ^ . . . . . . . . . . . .
  """

fn visit(tab: BrowserTab, list: Str, keys: Str) {
  tab_to(tab, list)
  press_keys(tab, "{keys} tab")
}

test "the sizes that are only passed through cut nothing, and leave nothing to undo" {
  set_time_limit(120s)
  tab = open_editor(wide)
  visit(tab, "Columns", "1 2")
  expect saved_draft(tab) == """
    @ . . . . . . . . A B C
    . . . . . . . . . E F G
    ^ . . . . . . . . . . .
    """
  tab.click("Undo")
  expect saved_draft(tab) == wide

  tab.reload()
  visit(tab, "Columns", "up up down down")
  expect saved_draft(tab) == wide and tab.is_disabled("Undo")
}

test "typing 11 in Rows keeps the last of 11 rows" {
  set_time_limit(120s)
  tall = ". . . . . . . . .\n".repeat(10) + "Q . . . . . . . ."
  tab = open_editor(tall)
  visit(tab, "Rows", "1 1")
  expect saved_draft(tab) == tall
  tab.reload()
  press_keys(tab, "down ".repeat(10))
  expect square(tab) == "Column 1, row 11: Q"
}

test "typing 11 in Columns, on a draft of 12, cuts only the twelfth" {
  set_time_limit(120s)
  tab = open_editor("A B C D E F G H I J K L\n".repeat(3))
  visit(tab, "Columns", "1 1")
  expect size(tab) == "11 by 3" and saved_draft(tab).starts_with("A B C D E F G H I J K\n")
}
