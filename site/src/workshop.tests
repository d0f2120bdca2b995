// Drawing a level.
import test_tabs { BrowserTab, css, open_blank_tab }
import ./editor_helpers { open_editor, saved_draft, size, square }
import ./helpers { choose, level_name, open_game, press_keys }
import ./rules/samples { bare, detour, hop, map_of }
import ./views/clearing { clearing_in }

with test_tabs

test "the draft starts as 9 by 7 of moss, and outlasts a reload and a visit to a level" {
  tab = open_editor()
  expect size(tab) == "9 by 7"
    and square(tab) == "Column 1, row 1: Moss"
    and tab.is_disabled("Undo")
  tab.press("q")
  expect saved_draft(tab) == "Q" + map_of(Board.blank())[1..]
  tab.reload()
  expect square(tab) == "Column 1, row 1: Q" and tab.is_disabled("Undo")
  expect level_name(open_game()) == "First Snap"
  choose(tab, "Packed Lunch")
  tab.reload()
  expect level_name(tab) == "Packed Lunch"
  choose(tab, "Make a level")
  expect square(tab) == "Column 1, row 1: Q"
}

test "a letter moves the cursor on, across or down, and stops at the edge" {
  tab = open_editor(bare)
  press_keys(tab, "up left a b c d / e f g h")
  expect saved_draft(tab) == "A B E\n. . F\n. . H" and square(tab) == "Column 3, row 3: H"
  press_keys(tab, "left left")
  tab.click("Across")
  for letter in ["X", "Y"] { tab.click(css(".keypad button", text: letter)) }
  expect saved_draft(tab) == "A B E\n. . F\nX Y H"
}

test "every piece can be placed by its digit or by its symbol" {
  tab = open_editor("A A A\nA A A\nA A A")
  keys = each("1 2 3 4 5 6 7 8", ". ~ _ # & * ^ @").words().list()
  for i, move in "right right down left left down right right".words().list() {
    press_keys(tab, "{keys[i]} {move}")
  }

  expect saved_draft(tab) == ". ~ _\n* & #\n^ @ A"
  press_keys(tab, "{keys[7]} up {keys[6]} up backspace")
  expect saved_draft(tab) == ". ~ .\n* & ^\n. . @"
}

test "pieces and letters are placed by mouse or by touch, and drawn as the game draws them" {
  set_time_limit(120s)
  is_touch = each(false, true)
  tab = open_blank_tab()
  if is_touch { tab.add_touch_screen() }
  tab.visit("/")
  tab.set_frame_rate(4)
  tab.set_reduced_motion(true)
  tab.resize(1300, 850)
  choose(tab, "Make a level")
  clearing = clearing_in(tab, 9, 7)
  for (piece, column, row) in [
    ("Spider", 2.0, 2.0), ("Toad", 7.0, 5.0), ("Puddle", 9.0, 1.0), ("Hole", 1.0, 7.0),
    ("Seed", 5.0, 1.0), ("Nest", 9.0, 7.0), ("Ant", 1.0, 5.0), ("Ant", 2.0, 6.0),
    ("Hole", 6.0, 1.0), ("Moss", 6.0, 1.0), ("Letter", 4.0, 7.0),
  ] {
    if is_touch { tab.tap(piece) } else { tab.click(piece) }
    if is_touch { clearing.tap(column, row) } else { clearing.click(column, row) }
  }

  for letter in ["G", "O"].map(text => css(".keypad button", text: text)) {
    if is_touch { tab.tap(letter) } else { tab.click(letter) }
  }

  // The cursor would hide a tint, so it's left on a square that has none.
  expect square(tab) == "Column 6, row 7: Moss"
  expect clearing.read_row(:clod, 7, 4, 5) == "GO"
  expect clearing.things() == """
    . . . . * . . . ~
    . # . . . . . . .
    . . . . . . . . .
    . . . . . . . . .
    . . . . . . & . .
    . @ . . . . . . .
    _ . . . . . . . n
    """
  expect clearing.tints() == """
    w w w . . . . . .
    w w w . . . . . .
    w w w . . . t . .
    . . . . . . t . .
    . . . . t t t t t
    . . . . . . t . .
    . . . . . . t . .
    """
}

test "Undo takes back a whole resize, Fill or Clear" {
  tab = open_editor(hop)
  press_keys(tab, "right right right right right right")
  tab.type("Columns", "4")
  expect saved_draft(tab) == ". . . .\nT A N @\n. . . ." and square(tab) == "Column 4, row 1: Moss"
  tab.click("Undo")
  expect saved_draft(tab) == hop and size(tab) == "7 by 3"

  tab.click("Fill")
  [top, middle, bottom] = saved_draft(tab).lines() else panic("the size has changed")
  expect middle == "T A N @ ~ ~ ^" and (top + bottom).bytes.count(byte => byte is 'A'..='Z') == 14
  tab.click("Undo")
  expect saved_draft(tab) == hop

  tab.click("Clear")
  expect saved_draft(tab) == map_of(Board.blank()) and size(tab) == "9 by 7"
  choose(tab, "Packed Lunch")
  choose(tab, "Make a level")
  tab.press("ctrl+z")
  expect saved_draft(tab) == hop
}

test "Clear takes the cursor to the first square, and Undo leaves it there" {
  tab = open_editor(hop)
  press_keys(tab, "right right down")
  expect square(tab) == "Column 3, row 2: N"
  tab.click("Clear")
  expect saved_draft(tab) == map_of(Board.blank()) and size(tab) == "9 by 7"
  expect square(tab) == "Column 1, row 1: Moss"
  tab.click("Undo")
  expect saved_draft(tab) == hop and square(tab) == "Column 1, row 1: Moss"
}

test "typing a letter chooses Letter, so Enter then puts nothing down" {
  tab = open_editor()
  tab.click("Spider")
  press_keys(tab, "q enter")
  expect saved_draft(tab) == "Q" + map_of(Board.blank())[1..]
  expect tab.texts(css(".brushes [aria-pressed=true]")) == ["Letter"]
}

test "keys that are meant for a size or a dialog don't draw" {
  tab = open_editor(bare)
  for key in ["5", "a", "down"] { tab.press_in("Rows", key) }
  tab.click("Help")
  tab.press("b")
  expect tab.is_visible("Type across or down") and not tab.is_visible("Take a hint")
  expect saved_draft(tab).bytes.all(byte => byte is '.' | ' ' | '\n')
}

test "two tabs draw on the one draft, and neither saves over the other's work" {
  first = open_editor(bare)
  second = open_editor()
  press_keys(first, "a")
  press_keys(second, "down b")
  press_keys(first, "c")
  expect saved_draft(first) == "A C .\nB . .\n. . ."
  press_keys(second, "ctrl+z")
  expect saved_draft(first) == "A . .\nB . .\n. . ."
}

test "a draft that can't be read starts blank" {
  tab = open_editor(detour)
  tab.store(:local, draft_key, "BwcuLi5P")
  tab.reload()
  expect size(tab) == "9 by 7"
}

test "if the browser won't save, the player is told, and the draft lasts until a reload" {
  warning = "This browser won't save your draft or your levels, so a reload would lose them."
  tab = open_editor(bare)
  tab.set_storage_full(true)
  tab.type("Columns", "13")
  for name in ["Packed Lunch", "Make a level"] { choose(tab, name) }
  expect tab.is_visible(warning) and size(tab) == "13 by 3"
  tab.set_storage_full(false)
  tab.type("Columns", "4")
  expect not tab.is_visible(warning) and saved_draft(tab).starts_with(". . . .\n")
}
