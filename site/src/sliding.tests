// Sliding the whole drawing, and sharing it afterward.
import test_tabs { BrowserTab, css }
import ./editor_helpers {
  has_link, name_it, open_editor, saved_draft, share, size, spoiled, square, try_route, type_map,
  verdict,
}
import ./helpers { ant, choose, level_name, open_game, press_keys, shelved, tally }
import ./rules/samples { bare, board_in, detour, hop, long_way }

with test_tabs

fn hop_in_row(row: Int) -> Text {
  List
    .filled_by(7, y => if y + 1 == row { ". T A N @ ~ ~ ^ ." } else { ". . . . . . . . ." })
    .join("\n")
}

test "each slide is one change for Undo, unless it changes nothing, and outlasts a reload" {
  set_time_limit(120s)
  tab = open_editor()
  tab.press("shift+right")
  expect tab.is_disabled("Undo") and square(tab) == "Column 1, row 1: Moss"
  type_map(tab, hop)
  expect square(tab) == "Column 8, row 3: Moss"
  press_keys(tab, "shift+right shift+down shift+down")
  expect saved_draft(tab) == hop_in_row(4) and square(tab) == "Column 8, row 3: Moss"
  tab.click("Undo")
  expect saved_draft(tab) == hop_in_row(3) and square(tab) == "Column 8, row 3: Nest"
  tab.reload()
  press_keys(tab, "down down right")
  expect saved_draft(tab) == hop_in_row(3) and square(tab) == "Column 2, row 3: T"
}

const abc = "A B C\nD E F\nG H I"

test "what slides off one edge comes back at the other, by key or by button" {
  tab = open_editor(bare)
  type_map(tab, abc)
  tab.press("shift+left")
  expect saved_draft(tab) == "B C A\nE F D\nH I G"
  tab.press("shift+up")
  expect saved_draft(tab) == "E F D\nH I G\nB C A"
  for button in ["Slide right", "Slide down"] { tab.click(button) }
  expect saved_draft(tab) == abc
  for button in ["Slide left", "Slide up"] { tab.click(button) }
  expect saved_draft(tab) == "E F D\nH I G\nB C A"
}

test "a slide leaves the cursor, the chosen piece and the way of typing" {
  tab = open_editor(abc)
  press_keys(tab, "right /")
  tab.click("Toad")
  tab.press("shift+down")
  tab.click("Slide left")
  expect square(tab) == "Column 2, row 1: I" and size(tab) == "3 by 3"
  expect tab.texts(css(".editor [aria-pressed=true]")) == ["Toad", "Down"]
}

test "a slide can follow a resize straight away, to make room on the left" {
  tab = open_editor(abc)
  tab.press_in("Columns", "down")
  tab.press("shift+right")
  expect saved_draft(tab) == ". A B C\n. D E F\n. G H I"
}

test "nothing slides in a try, in a level or behind Help, which lists the keys" {
  set_time_limit(120s)
  tab = open_editor(hop)
  tab.click("Try it")
  tab.press("shift+down")
  expect ant(tab).starts_with("The ant is in column 4, row 2,")
  expect not tab.is_visible("Slide down")
  tab.click("Back to drawing")
  expect saved_draft(tab) == hop and tab.is_visible("Slide down")

  choose(tab, "Packed Lunch")
  before = ant(tab)
  tab.press("shift+down")
  expect ant(tab) == before and not tab.is_visible("Slide down")
  choose(tab, "Make a level")
  tab.click("Help")
  tab.press("shift+down")
  for way in ["up", "right", "down", "left"] { expect tab.has_text(css("dialog"), "Slide {way}") }
  tab.click("Close")
  expect saved_draft(tab) == hop

  // The only change has been the one that brought Hop.
  tab.click("Undo")
  expect tab.is_disabled("Undo")
}

fn ant_at(tab: BrowserTab) -> Text { ant(tab).cut_last(',').0 }

test "after a slide, Share has the same par, and its link opens the board as it now lies" {
  set_time_limit(120s)
  tab = open_editor()
  type_map(tab, detour)
  try_route(tab, long_way)
  tab.click("Back to drawing")
  tab.press("shift+right")
  tab.click("Share")
  expect verdict(tab) == "Par is 3, but there's a way in 1 bite."
  friend = open_game(name_it(tab, "Middle"), browser: "friend")
  expect level_name(friend) == "Middle" and tally(friend) == "Bites 0, Par 3"
  expect ant_at(friend) == "The ant is in column 5, row 3"
}

test "a slid board is only listed once it's named, and the first level and link are as they were" {
  set_time_limit(120s)
  tab = open_editor(hop)
  first = share(tab, "west ANT", "Hop")
  tab.press("shift+up")
  expect shelved(tab) == ["Hop"]
  tab.click("Share")
  expect not tab.is_visible("Copy")
  second = name_it(tab, "High")
  tab.click("Close")
  expect shelved(tab) == ["High", "Hop"]
  expect ant_at(open_game(second, browser: "friend")) == "The ant is in column 4, row 1"
  expect ant_at(open_game(first, browser: "friend")) == "The ant is in column 4, row 2"
  choose(tab, "Hop")
  expect ant_at(tab) == "The ant is in column 4, row 2"
}

test "Undo and every change but a slide still mean getting home again" {
  set_time_limit(120s)
  tab = open_editor(hop)
  try_route(tab, "west ANT")
  tab.click("Back to drawing")
  tab.press("shift+down")
  expect tab.is_visible("Share")
  tab.press("q")
  expect not has_link(tab)
  press_keys(tab, "shift+up shift+down")
  expect not has_link(tab)

  try_route(tab, "west ANT")
  tab.click("Back to drawing")
  tab.press("shift+up")
  expect tab.is_visible("Share")
  tab.click("Undo")
  expect not has_link(tab)
}

test "a slide that spoils the way home says so, and Share returns when the way does" {
  set_time_limit(120s)
  tab = open_editor(hop)
  tab.press("shift+right")
  expect not tab.is_visible(spoiled)
  tab.press("shift+left")
  _ = share(tab, "west ANT", "Hop")
  press_keys(tab, "shift+right shift+up")
  expect tab.is_visible(spoiled) and not has_link(tab) and shelved(tab) == ["Hop"]
  tab.press("down")
  expect tab.is_visible("Column 1, row 2: Moss") and not has_link(tab)

  tab.click("Slide left")
  expect not tab.is_visible(spoiled)
  tab.click("Share")
  tab.press_in("Name", "shift+left")
  expect board_in(name_it(tab, "High")) == "T A N @ ~ ~ ^\n. . . . . . .\n. . . . . . ."
}

test "another tab's slide is followed, and means getting home again" {
  tab = open_editor(hop)
  other = open_editor()
  _ = share(tab, "west ANT", "Hop")
  other.press("shift+up")
  expect tab.is_visible("Column 1, row 1: T") and not has_link(tab) and not has_link(other)
  tab.press("shift+down")
  expect saved_draft(other) == hop and not has_link(tab)
}
