// "Edit a copy", and the draft that it replaces.
import test_tabs { BrowserTab, css }
import ./helpers { choose }
import ./links { link_to }
import ./rules/board { Board, hop, map_of }
import ./workshop { open_editor, press_keys, saved_draft }

with test_tabs

fn open_hop() -> BrowserTab {
  tab = open_editor()
  tab.visit(link_to("Hop", hop, "west ANT"))
  tab
}

fn edit_a_copy(tab: BrowserTab) {
  for button in ["Levels", "Edit a copy"] { tab.click(button) }
}

fn is_asking(tab: BrowserTab) -> Bool { tab.is_visible("Replace your draft?") }

test "a copy asks before it replaces a drawing, which No keeps and Undo brings back" {
  set_time_limit(120s)
  my_work = "M Y W O R K" + map_of(Board.blank())[11..]
  tab = open_hop()
  choose(tab, "Make a level")
  press_keys(tab, "m y w o r k")
  edit_a_copy(tab)
  expect is_asking(tab)
  tab.click("Cancel")
  tab.reload()
  expect saved_draft(tab) == my_work and tab.is_visible("Column 1, row 1: M")

  edit_a_copy(tab)
  tab.click("Replace")
  expect saved_draft(tab) == hop and tab.count(css("dialog")) == 0
  tab.click("Undo")
  expect saved_draft(tab) == my_work
}

test "a copy doesn't ask about moss or a listed board, but does about another tab's drawing" {
  set_time_limit(120s)
  tab = open_hop()
  for _ in 0..2 {
    edit_a_copy(tab)
    expect not is_asking(tab) and saved_draft(tab) == hop
  }

  tab.click("Try it")
  other = open_editor()
  other.press("q")
  edit_a_copy(tab)
  expect is_asking(tab)
  for button in ["Cancel", "Close"] { tab.click(button) }
  expect saved_draft(other) == "Q" + hop[1..] and other.is_enabled("Undo")
  expect helpers.level_name(tab) == "Trying your draft"
}
