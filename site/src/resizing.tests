// Choosing a size in Columns or Rows.
import random
import test_tabs { BrowserTab }
import ./editor_helpers { open_editor, saved_draft, set_draft, size, spoiled, square, try_route }
import ./helpers { press_keys, tab_to }
import ./rules/samples { hop, link_to }

with test_tabs

const wide = """
  @ . . . . . . . . A B C D
  . . . . . . . . . E F G H
  ^ . . . . . . . . . . . .
  """

fn visit(tab: BrowserTab, list: Str, keys: Str) {
  tab_to(tab, list)
  press_keys(tab, "{keys} tab")
}

test "the sizes that are only passed through cut nothing, and leave nothing to undo" {
  set_time_limit(120s)
  tab = open_editor(wide)
  visit(tab, "Columns", "1 2")
  expect saved_draft(tab) == """
    @ . . . . . . . . A B C
    . . . . . . . . . E F G
    ^ . . . . . . . . . . .
    """
  tab.click("Undo")
  expect saved_draft(tab) == wide

  tab.reload()
  visit(tab, "Columns", "up up down down")
  expect saved_draft(tab) == wide and tab.is_disabled("Undo")
}

test "typing 11 in Rows keeps the last of 11 rows" {
  set_time_limit(120s)
  tall = ". . . . . . . . .\n".repeat(10) + "Q . . . . . . . ."
  tab = open_editor(tall)
  visit(tab, "Rows", "1 1")
  expect saved_draft(tab) == tall
  tab.reload()
  press_keys(tab, "down ".repeat(10))
  expect square(tab) == "Column 1, row 11: Q"
}

test "typing 11 in Columns, on a draft of 12, cuts only the twelfth" {
  set_time_limit(120s)
  tab = open_editor("A B C D E F G H I J K L\n".repeat(3))
  visit(tab, "Columns", "1 1")
  expect size(tab) == "11 by 3" and saved_draft(tab).starts_with("A B C D E F G H I J K\n")
}

test "coming back to the same size keeps the cursor, and the way home in every tab" {
  set_time_limit(120s)
  (tab, other) = (open_editor(hop), open_editor())
  for seen in [tab, other] {
    try_route(seen, "west ANT")
    seen.click("Back to drawing")
  }

  press_keys(tab, "down" + " right".repeat(6))
  visit(tab, "Columns", "4 down down down")
  expect square(tab) == "Column 7, row 2: Nest"
  expect tab.is_visible("Share") and other.is_visible("Share")
}

test "each visit to a list is a change of its own, however many sizes are picked in it" {
  set_time_limit(120s)
  tab = open_editor(wide)
  for columns in ["3", "12"] { tab.type("Columns", columns) }
  expect saved_draft(tab) == fitted(wide, 12, 3)
  tab.type("Rows", "4")
  tab.type("Columns", "5")
  for map in [fitted(fitted(wide, 12, 3), 12, 4), fitted(wide, 12, 3), wide] {
    tab.click("Undo")
    expect saved_draft(tab) == map
  }
}

test "the last size is kept if the list is left by a reload, another tab or a link" {
  set_time_limit(120s)
  tab = open_editor(wide)
  tab.focus("Columns")
  press_keys(tab, "1 2")
  expect saved_draft(tab) == wide
  match each(0..3) {
    0 => tab.reload()
    1 => tab.hide()
    else => tab.visit(link_to("Hop", hop, "west ANT"))
  }

  expect saved_draft(tab) == fitted(wide, 12, 3)
}

test "what another tab draws meanwhile is kept, and is resized once too" {
  set_time_limit(120s)
  (tab, other) = (open_editor(wide), open_editor())
  tab.focus("Columns")
  press_keys(tab, "4 down")
  press_keys(other, "right q")
  drawn = "@ Q" + wide[3..]
  expect saved_draft(other) == drawn and size(tab) == "5 by 3"
  press_keys(tab, "end up tab")
  expect saved_draft(other) == fitted(drawn, 12, 3)
  for map in [drawn, wide] {
    tab.click("Undo")
    expect saved_draft(other) == map
  }
}

test "another tab's drawing ends a resize that has been saved" {
  set_time_limit(120s)
  (tab, other) = (open_editor(wide), open_editor())
  tab.type("Columns", "4")
  press_keys(other, "right q")
  tab.type("Columns", "12")
  drawn = fitted("@ Q" + wide[3..], 4, 3)
  expect saved_draft(other) == fitted(drawn, 12, 3)
  for map in [drawn, fitted(wide, 4, 3), wide] {
    tab.click("Undo")
    expect saved_draft(other) == map
  }
}

test "a slide from a list saves the size along with it, and its warning outlasts the list" {
  set_time_limit(120s)
  (tab, other) = (open_editor(hop), open_editor())
  tab.focus("Rows")
  press_keys(tab, "down shift+down")
  expect size(other) == "7 by 4"
  other.click("Undo")
  expect saved_draft(tab) == hop

  try_route(tab, "west ANT")
  tab.click("Back to drawing")
  tab.focus("Rows")
  press_keys(tab, "down up shift+right")
  expect square(tab) == spoiled
}

test "a warning stays while the lists are only tabbed through, and goes once a size is shown" {
  set_time_limit(120s)
  tab = open_editor()
  tab.click("Try it")
  tab_to(tab, "Rows")
  expect square(tab) == "It needs an ant and a nest."
  tab.press("down")
  expect square(tab) == "Column 1, row 1: Moss"
}

// No square is moss, so any that's wiped shows.
fn lettered(width: Int, height: Int) -> Text {
  List
    .filled_by(
      height,
      y => List.filled_by(width, x => "{Char(u8(65 + (x + 5 * y) % 26))}").join(" "),
    )
    .join("\n")
}

// Resizes a map's text, without a Board.
fn fitted(map: Str, width: Int, height: Int) -> Text {
  rows = map.lines().map(line => line.words().list())
  List
    .filled_by(height, y => List.filled_by(width, x => rows.get(y)?.get(x) else ".").join(" "))
    .join("\n")
}

fn chosen(tab: BrowserTab, list: Str) -> Int { tab.value(list).to_int() else panic("no size") }

test "whatever keys are pressed in a list, every tab has the draft resized once, to the last size" {
  set_time_limit(5m)
  var rng = random.new(each(0..2))
  keys = "up up down down left right home end pageup 0 1 1 2 3 5 9".words().list()
  (tab, other) = (open_editor(), open_editor())
  for _ in 0..6 {
    map = lettered(8 + rng.below(6), 6 + rng.below(6))
    set_draft(tab, map)
    for seen in [tab, other] { seen.reload() }
    list = ["Columns", "Rows"][rng.below(2)]
    tab.focus(list)
    for _ in 0..2 + rng.below(5) { tab.press(keys[rng.below(keys.size)]) }
    tab.press("shift+tab")
    expected = fitted(map, chosen(tab, "Columns"), chosen(tab, "Rows"))
    expect saved_draft(tab) == expected and size(other) == size(tab)
    for seen in [tab, other] { expect seen.is_enabled("Undo") == (expected != map) }

    [tab, other][rng.below(2)].press("ctrl+z")
    expect saved_draft(tab) == map
  }
}

test "typing a size of two digits gives that size, whatever it was before" {
  set_time_limit(5m)
  (list, most) = each(("Columns", 13), ("Rows", 11))
  tab = open_editor()
  for before in 9..=most {
    for typed in 10..=most {
      set_draft(tab, lettered(before, min(before, 11)))
      tab.reload()
      tab.focus(list)
      press_keys(tab, "1 {typed - 10}")
      expect chosen(tab, list) == typed
    }
  }
}
