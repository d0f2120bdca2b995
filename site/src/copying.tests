// "Edit a copy", and the draft that it replaces.
import test_tabs { BrowserTab, css }
import ./editor_helpers { has_link, open_editor, saved_draft, share }
import ./helpers { bite, choose, level_name, press_keys, remove_row, shelved }
import ./rules/board { Board }
import ./rules/samples { board_of, detour, hop, link_to, long_way, map_of }

with test_tabs

fn open_hop() -> BrowserTab {
  tab = open_editor()
  tab.visit(link_to("Hop", hop, "west ANT"))
  tab
}

fn edit_a_copy(tab: BrowserTab) {
  for button in ["Levels", "Edit a copy"] { tab.click(button) }
}

fn is_asking(tab: BrowserTab) -> Bool { tab.is_visible("Replace your draft?") }

test "a copy asks before it replaces a drawing, which No keeps and Undo brings back" {
  set_time_limit(120s)
  my_work = "M Y W O R K" + map_of(Board.blank())[11..]
  tab = open_hop()
  choose(tab, "Make a level")
  press_keys(tab, "m y w o r k")
  edit_a_copy(tab)
  expect is_asking(tab)
  tab.click("Cancel")
  tab.reload()
  expect saved_draft(tab) == my_work and tab.is_visible("Column 1, row 1: M")

  edit_a_copy(tab)
  tab.click("Replace")
  expect saved_draft(tab) == hop and tab.count(css("dialog")) == 0
  tab.click("Undo")
  expect saved_draft(tab) == my_work
}

test "a copy doesn't ask about moss or a listed board, but does about another tab's drawing" {
  set_time_limit(120s)
  tab = open_hop()
  for _ in 0..2 {
    edit_a_copy(tab)
    expect not is_asking(tab) and saved_draft(tab) == hop
  }

  tab.click("Try it")
  other = open_editor()
  other.press("q")
  edit_a_copy(tab)
  expect is_asking(tab)
  for button in ["Cancel", "Close"] { tab.click(button) }
  expect saved_draft(other) == "Q" + hop[1..] and other.is_enabled("Undo")
  expect level_name(tab) == "Trying your draft"
}

test "a copy asks unless the draft is moss of any size, or the very board that's listed" {
  set_time_limit(120s)
  tab = open_hop()
  for (map, should_ask) in [
    (". . .\n. . .\n. . .", false),
    (". . .\n. . .\n. . _", true),
    (hop + "\n. . . . . . .", true),
    (hop, false),
  ] {
    tab.store(:local, "draft", board_of(map).code(), is_heard: false)
    edit_a_copy(tab)
    expect is_asking(tab) == should_ask
    if should_ask {
      tab.press("escape")
      tab.click("Close")
      expect saved_draft(tab) == map
    }
  }
}

test "a copy asks about a board that has been removed from the list, or that couldn't be saved" {
  set_time_limit(120s)
  tab = open_hop()
  edit_a_copy(tab)
  tab.visit(link_to("Detour", detour, "west ANT"))
  remove_row(tab, 2)
  edit_a_copy(tab)
  expect is_asking(tab)

  tab.click("Replace")
  tab.set_storage_full(true)
  tab.type("Columns", "13")
  edit_a_copy(tab)
  expect is_asking(tab) and saved_draft(tab) == detour
}

test "Undo brings back what another tab drew while the question was open" {
  tab = open_hop()
  other = open_editor(detour)
  edit_a_copy(tab)
  other.press("q")
  tab.click("Replace")
  expect saved_draft(other) == hop
  tab.click("Undo")
  expect saved_draft(other) == "Q" + detour[1..]
}

test "a copy replaces the draft, which Undo brings back, and leaves its level as it was" {
  tab = open_editor(hop)
  tab.visit(link_to("Detour", detour, long_way))
  bite(tab, "up", "GO")
  for button in ["Levels", "Edit a copy", "Replace"] { tab.click(button) }
  expect saved_draft(tab) == detour and not has_link(tab)
  tab.press("q")
  _ = share(tab, "west ANT", "Detour")
  expect shelved(tab) == ["Detour", "Detour Under way"]
  for _ in 0..2 { tab.click("Undo") }
  expect saved_draft(tab) == hop
}
