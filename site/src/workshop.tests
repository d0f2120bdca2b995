// Drawing a level.
import test_tabs { BrowserTab, css, open_blank_tab }
import ./editor_helpers { open_editor, saved_draft, size, square, type_map }
import ./helpers { ant, choose, level_name, open_game, press_keys }
import ./rules/samples { detour, hop, map_of }
import ./views/clearing { clearing_in }

with test_tabs

const small = ". . .\n. . .\n. . ."

test "the draft starts as 9 by 7 of moss, and outlasts a reload and a visit to a level" {
  tab = open_editor()
  expect size(tab) == "9 by 7"
    and square(tab) == "Column 1, row 1: Moss"
    and tab.is_disabled("Undo")
  tab.press("q")
  expect saved_draft(tab) == "Q" + map_of(Board.blank())[1..]
  tab.reload()
  expect square(tab) == "Column 1, row 1: Q" and tab.is_disabled("Undo")
  expect level_name(open_game()) == "First Snap"
  choose(tab, "Packed Lunch")
  tab.reload()
  expect level_name(tab) == "Packed Lunch"
  choose(tab, "Make a level")
  expect square(tab) == "Column 1, row 1: Q"
}

test "a letter moves the cursor on, across or down, and stops at the edge" {
  tab = open_editor(small)
  press_keys(tab, "up left a b c d / e f g h")
  expect saved_draft(tab) == "A B E\n. . F\n. . H" and square(tab) == "Column 3, row 3: H"
  press_keys(tab, "left left")
  tab.click("Across")
  for letter in ["X", "Y"] { tab.click(css(".keypad button", text: letter)) }
  expect saved_draft(tab) == "A B E\n. . F\nX Y H"
}

test "every piece can be placed by its digit or by its symbol" {
  tab = open_editor("A A A\nA A A\nA A A")
  keys = each("1 2 3 4 5 6 7 8", ". ~ _ # & * ^ @").words().list()
  for i, move in "right right down left left down right right".words().list() {
    press_keys(tab, "{keys[i]} {move}")
  }

  expect saved_draft(tab) == ". ~ _\n* & #\n^ @ A"
  press_keys(tab, "{keys[7]} up {keys[6]} up backspace")
  expect saved_draft(tab) == ". ~ .\n* & ^\n. . @"
}

test "pieces and letters are placed by mouse or by touch, and drawn as the game draws them" {
  set_time_limit(120s)
  is_touch = each(false, true)
  tab = open_blank_tab()
  if is_touch { tab.add_touch_screen() }
  tab.visit("/")
  tab.set_frame_rate(4)
  tab.set_reduced_motion(true)
  tab.resize(1300, 850)
  choose(tab, "Make a level")
  clearing = clearing_in(tab, 9, 7)
  for (piece, column, row) in [
    ("Spider", 2.0, 2.0), ("Toad", 7.0, 5.0), ("Puddle", 9.0, 1.0), ("Hole", 1.0, 7.0),
    ("Seed", 5.0, 1.0), ("Nest", 9.0, 7.0), ("Ant", 1.0, 5.0), ("Ant", 2.0, 6.0),
    ("Hole", 6.0, 1.0), ("Moss", 6.0, 1.0), ("Letter", 4.0, 7.0),
  ] {
    if is_touch { tab.tap(piece) } else { tab.click(piece) }
    if is_touch { clearing.tap(column, row) } else { clearing.click(column, row) }
  }

  for letter in ["G", "O"].map(text => css(".keypad button", text: text)) {
    if is_touch { tab.tap(letter) } else { tab.click(letter) }
  }

  // The cursor would hide a tint, so it's left on a square that has none.
  expect square(tab) == "Column 6, row 7: Moss"
  expect clearing.read_row(:clod, 7, 4, 5) == "GO"
  expect clearing.things() == """
    . . . . * . . . ~
    . # . . . . . . .
    . . . . . . . . .
    . . . . . . . . .
    . . . . . . & . .
    . @ . . . . . . .
    _ . . . . . . . n
    """
  expect clearing.tints() == """
    w w w . . . . . .
    w w w . . . . . .
    w w w . . . t . .
    . . . . . . t . .
    . . . . t t t t t
    . . . . . . t . .
    . . . . . . t . .
    """
}

test "Undo takes back a whole resize, Fill or Clear" {
  tab = open_editor(hop)
  press_keys(tab, "right right right right right right")
  tab.type("Columns", "4")
  expect saved_draft(tab) == ". . . .\nT A N @\n. . . ." and square(tab) == "Column 4, row 1: Moss"
  tab.click("Undo")
  expect saved_draft(tab) == hop and size(tab) == "7 by 3"

  tab.click("Fill")
  [top, middle, bottom] = saved_draft(tab).lines() else panic("the size has changed")
  expect middle == "T A N @ ~ ~ ^" and (top + bottom).bytes.count(byte => byte is 'A'..='Z') == 14
  tab.click("Undo")
  expect saved_draft(tab) == hop

  tab.click("Clear")
  expect saved_draft(tab) == map_of(Board.blank()) and size(tab) == "9 by 7"
  choose(tab, "Packed Lunch")
  choose(tab, "Make a level")
  tab.press("ctrl+z")
  expect saved_draft(tab) == hop
}

fn hop_in_row(row: Int) -> Text {
  List
    .filled_by(7, y => if y + 1 == row { ". T A N @ ~ ~ ^ ." } else { ". . . . . . . . ." })
    .join("\n")
}

test "each slide is one change for Undo, unless it changes nothing, and outlasts a reload" {
  set_time_limit(120s)
  tab = open_editor()
  tab.press("shift+right")
  expect tab.is_disabled("Undo") and square(tab) == "Column 1, row 1: Moss"
  type_map(tab, hop)
  expect square(tab) == "Column 8, row 3: Moss"
  press_keys(tab, "shift+right shift+down shift+down")
  expect saved_draft(tab) == hop_in_row(4) and square(tab) == "Column 8, row 3: Moss"
  tab.click("Undo")
  expect saved_draft(tab) == hop_in_row(3) and square(tab) == "Column 8, row 3: Nest"
  tab.reload()
  press_keys(tab, "down down right")
  expect saved_draft(tab) == hop_in_row(3) and square(tab) == "Column 2, row 3: T"
}

const abc = "A B C\nD E F\nG H I"

test "what slides off one edge comes back at the other, by key or by button" {
  tab = open_editor(small)
  type_map(tab, abc)
  tab.press("shift+left")
  expect saved_draft(tab) == "B C A\nE F D\nH I G"
  tab.press("shift+up")
  expect saved_draft(tab) == "E F D\nH I G\nB C A"
  for button in ["Slide right", "Slide down"] { tab.click(button) }
  expect saved_draft(tab) == abc
  for button in ["Slide left", "Slide up"] { tab.click(button) }
  expect saved_draft(tab) == "E F D\nH I G\nB C A"
}

test "a slide leaves the cursor, the chosen piece and the way of typing" {
  tab = open_editor(abc)
  press_keys(tab, "right /")
  tab.click("Toad")
  tab.press("shift+down")
  tab.click("Slide left")
  expect square(tab) == "Column 2, row 1: I" and size(tab) == "3 by 3"
  expect tab.texts(css(".editor [aria-pressed=true]")) == ["Toad", "Down"]
}

test "a slide can follow a resize straight away, to make room on the left" {
  tab = open_editor(abc)
  tab.press_in("Columns", "down")
  tab.press("shift+right")
  expect saved_draft(tab) == ". A B C\n. D E F\n. G H I"
}

test "nothing slides in a try, in a level or behind Help, which lists the keys" {
  set_time_limit(120s)
  tab = open_editor(hop)
  tab.click("Try it")
  tab.press("shift+down")
  expect ant(tab).starts_with("The ant is in column 4, row 2,")
  expect not tab.is_visible("Slide down")
  tab.click("Back to drawing")
  expect saved_draft(tab) == hop and tab.is_visible("Slide down")

  choose(tab, "Packed Lunch")
  before = ant(tab)
  tab.press("shift+down")
  expect ant(tab) == before and not tab.is_visible("Slide down")
  choose(tab, "Make a level")
  tab.click("Help")
  tab.press("shift+down")
  for way in ["up", "right", "down", "left"] { expect tab.has_text(css("dialog"), "Slide {way}") }
  tab.click("Close")
  expect saved_draft(tab) == hop

  // The only change has been the one that brought Hop.
  tab.click("Undo")
  expect tab.is_disabled("Undo")
}

test "keys that are meant for a size or a dialog don't draw" {
  tab = open_editor(small)
  for key in ["5", "a", "down"] { tab.press_in("Rows", key) }
  tab.click("Help")
  tab.press("b")
  expect tab.is_visible("Type across or down") and not tab.is_visible("Take a hint")
  expect saved_draft(tab).bytes.all(byte => byte is '.' | ' ' | '\n')
}

test "two tabs draw on the one draft, and neither saves over the other's work" {
  first = open_editor(small)
  second = open_editor()
  press_keys(first, "a")
  press_keys(second, "down b")
  press_keys(first, "c")
  expect saved_draft(first) == "A C .\nB . .\n. . ."
  press_keys(second, "ctrl+z")
  expect saved_draft(first) == "A . .\nB . .\n. . ."
}

test "a draft that can't be read starts blank" {
  tab = open_editor(detour)
  tab.store(:local, draft_key, "BwcuLi5P")
  tab.reload()
  expect size(tab) == "9 by 7"
}

test "if the browser won't save, the player is told, and the draft lasts until a reload" {
  warning = "This browser won't save your draft or your levels, so a reload would lose them."
  tab = open_editor(small)
  tab.set_storage_full(true)
  tab.type("Columns", "13")
  for name in ["Packed Lunch", "Make a level"] { choose(tab, name) }
  expect tab.is_visible(warning) and size(tab) == "13 by 3"
  tab.set_storage_full(false)
  tab.type("Columns", "4")
  expect not tab.is_visible(warning) and saved_draft(tab).starts_with(". . . .\n")
}
