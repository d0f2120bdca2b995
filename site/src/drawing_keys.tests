// Whether a key is for the board, or for the control that has the focus.
import test_tabs { BoundingBox, BrowserTab, css }
import ./editor_helpers { open_editor, saved_draft, size, square, try_route }
import ./helpers { click_middle, press_keys, tab_to }
import ./rules/grid { Spot }
import ./rules/samples { board_of, detour, hop, map_of }
import ./wording

with test_tabs

fn top_row(tab: BrowserTab) -> Text { saved_draft(tab).lines()[0] }

test "a letter draws with Shift held, but not with Ctrl, Alt or Meta" {
  tab = open_editor()
  press_keys(tab, "ctrl+a alt+a meta+a")
  expect square(tab) == "Column 1, row 1: Moss" and tab.is_disabled("Undo")
  tab.press("shift+a")
  expect top_row(tab) == "A . . . . . . . ."
}

test "once a list that was clicked has closed, the drawing keys draw" {
  set_time_limit(120s)
  tab = open_editor(hop)
  tab.click("Columns")
  press_keys(tab, "down down down enter")
  press_keys(tab, "right right 4 right q")
  expect top_row(tab) == ". . # Q . . . . . ." and square(tab) == "Column 5, row 1: Moss"

  tab.click("Rows")
  press_keys(tab, "escape 6")
  expect size(tab) == "10 by 3" and top_row(tab) == ". . # Q * . . . . ."
}

fn drawing_in(tab: BrowserTab) -> Text { "{size(tab)}, {square(tab)}\n{saved_draft(tab)}" }

// Each of these leaves the list closed, with the focus on it.
type Handling = escape | enter | tab | click_again | tap | click_label

fn handle(tab: BrowserTab, list: Str, handling: Handling) {
  match handling {
    :escape | :enter | :tab => {
      tab.click(list)
      tab.press(handling.name)
    }
    :click_again => for _ in 0..2 { tab.click(list) }
    :tap => {
      tab.tap(list)
      tab.press("escape")
    }
    :click_label => {
      label = css("label", showing: list)
      tab.hover(label)
      tab.point_at(label, 5.0, 15.0)
      tab.pointer_down()
      tab.pointer_up()
    }
  }

  expect tab.is_focused(list) and tab.count(css("select:open")) == 0
}

test "however a clicked list was closed, each key does just what it does on the board" {
  set_time_limit(5m)

  // In the twin, the board keeps the focus. It shows what each key should do.
  (tab, twin) = (open_editor(detour), open_editor(detour, browser: "twin"))
  drawing = "q # " + all.map(command => command.keys.replace("mod", "ctrl")).join(" ")
  keys = "{drawing} 0 9 home end pageup pagedown f4 alt+down alt+up"
  for i, key in keys.words().list() {
    handle(tab, ["Columns", "Rows"][i / Handling.all.size % 2], Handling.all[i % Handling.all.size])
    for seen in [tab, twin] { seen.press(key) }
    expect drawing_in(tab) == drawing_in(twin) and tab.count(css("select:open")) == 0
  }
}

test "digits and arrows choose the size in a list that's tabbed to, even after a click on it" {
  set_time_limit(120s)
  tab = open_editor(hop)
  handle(tab, "Columns", :escape)
  press_keys(tab, "tab 5 shift+tab down")
  expect size(tab) == "8 by 5"

  // A 1 that was meant for the list is forgotten once that's clicked.
  tab.press("1")
  handle(tab, "Columns", :escape)
  tab.press("2")
  expect size(tab) == "10 by 5" and top_row(tab) == "~ . . . . . . . . ."
}

test "Ctrl+Z takes back a size from a list that's tabbed to" {
  tab = open_editor(hop)
  tab.focus("Columns")
  press_keys(tab, "4 ctrl+z")
  expect saved_draft(tab) == hop and size(tab) == "7 by 3" and tab.is_focused("Your draft")
}

test "Enter and Space are for the board after a click, and for a button that's tabbed to" {
  set_time_limit(120s)
  tab = open_editor()
  press_keys(tab, "a b c")
  for (button, key, row) in [
    ("Undo", "enter", "A B . . . . . . ."),
    ("Spider", "enter", "A B . # . . . . ."),
    ("Slide right", "space", ". A B # # . . . ."),
  ] {
    tab.click(button)
    tab.press(key)
    expect top_row(tab) == row
  }

  tab_to(tab, "Undo")
  tab.press("enter")
  expect top_row(tab) == ". A B . # . . . ."
  tab.press("space")
  expect top_row(tab) == "A B . # . . . . ."
}

// Clicks the middle of a control, and closes any dialog or list that opens, with a Tab on the way.
fn click_and_close(tab: BrowserTab, control: BoundingBox) {
  click_middle(tab, control)
  if tab.count(css("dialog")) > 0 { press_keys(tab, "tab tab escape") }
  if tab.count(css("select:open")) > 0 { tab.press("tab") }
}

fn chosen_piece(tab: BrowserTab) -> Piece? {
  label = tab.texts(css(".brushes [aria-pressed=true]")).join("")
  "._~#&*^@".bytes
    .filter_map(symbol => Piece.from_symbol(symbol))
    .first_where(piece => wording.name_of(piece) == label)
}

test "after a click on any control, Enter and Space put down the chosen piece and do no more" {
  set_time_limit(5m)
  key = each("enter", "space")
  tab = open_editor(hop)
  tab.resize(800, 700)
  try_route(tab, "west ANT")
  tab.click("Back to drawing")

  // One letter stands for them all. Share comes first, since it goes at the first change.
  share = tab.bounding_box("Share")
  others = css("button:not(.letter, .trial *), .letter:first-child, select")
  for control in [share] + tab.bounding_boxes(others) {
    tab.click("Toad")
    click_and_close(tab, control)
    var expected = board_of(saved_draft(tab))
    if chosen_piece(tab) is some(piece) {
      expected = expected.with_piece(Spot { x: 0, y: 0 }, piece)
    }

    switches = tab.texts(css("[aria-pressed=true]"))
    for pressed in ["shift+{key}", key] { tab.press(pressed) }
    expect saved_draft(tab) == map_of(expected) and tab.count(css("dialog, select:open")) == 0
    expect tab.texts(css("[aria-pressed=true]")) == switches
    press_keys(tab, "up left 1")
  }
}

test "Enter puts nothing down once it has used up an Undo that was tabbed to" {
  set_time_limit(120s)
  tab = open_editor()
  tab.click("Spider")
  tab.press("enter")
  tab_to(tab, "Undo")
  press_keys(tab, "enter enter")
  expect square(tab) == "Column 1, row 1: Moss" and tab.is_disabled("Undo")
}
