// Trying a draft, naming it, and sending its link to another browser.
import test_tabs { BrowserTab, css, role }
import ./editor_helpers {
  has_link, name_it, open_editor, saved_draft, set_draft, share, square, try_route, verdict,
}
import ./helpers {
  bite, choose, level_name, open_game, press_keys, shelved, shown_link, status, tab_to, tally,
}
import ./rules/link
import ./rules/model
import ./rules/samples { board_in, detour, hop, long_way, longest_emoji }

with test_tabs

test "a level is drawn, tried and named by keyboard alone, and opens in another browser" {
  set_time_limit(120s)
  name = "Zoë's <b>hop</b> & 50% #1"
  tab = open_game()
  for target in ["Levels", "Make a level"] {
    tab_to(tab, target)
    tab.press("enter")
  }

  press_keys(tab, "down t a n @ right ~ right ~ right ^")
  for (target, keys) in [("Columns", "up up"), ("Rows", "up up up up")] {
    tab_to(tab, target)
    press_keys(tab, "{keys} shift+tab")
  }

  expect saved_draft(tab) == hop and not has_link(tab)
  tab_to(tab, "Try it")
  tab.press("enter")
  bite(tab, "left", "ANT")
  expect tab.is_focused("Name") and verdict(tab) == "Par is 1, and there's no shorter way."
  tab.type("Name", name)
  tab.press("enter")
  expect tab.is_focused("Copy")
  tab.press("enter")
  expect tab.copied() == tab.texts(css(".link-box code"))[0] and board_in(shown_link(tab)) == hop

  friend = open_game(shown_link(tab), browser: "friend")
  expect level_name(friend) == name and tally(friend) == "Bites 0, Par 1"
  expect shelved(tab) == [name]
}

test "Try it says what's missing" {
  tab = open_editor()
  tab.click("Try it")
  expect tab.is_visible("It needs an ant and a nest.")
  tab.press("^")
  tab.click("Try it")
  expect tab.is_visible("It needs an ant.")

  set_draft(tab, hop)
  tab.type("Columns", "6")
  tab.click("Try it")
  expect tab.is_visible("It needs a nest.")
  tab.click("Undo")
  expect not tab.is_visible("It needs a nest.") and saved_draft(tab) == hop
}

test "what's missing is said until a move, even one that the edge stops" {
  tab = open_editor()
  tab.click("Try it")
  expect square(tab) == "It needs an ant and a nest."
  tab.press("up")
  expect square(tab) == "Column 1, row 1: Moss"
}

test "a try has no hints, stars or par, keeps nothing, and leaves the draft whole" {
  tab = open_editor(detour)
  choose(tab, "Packed Lunch")
  bite(tab, "left", "HAM")
  choose(tab, "Make a level")
  kept = tab.stored_keys(:local).map(key => tab.stored(:local, key))
  try_route(tab, "north GO, south IT")
  press_keys(tab, "? ctrl+z")
  expect tally(tab) == "Bites 1" and not tab.is_visible("Hint")
  tab.reload()
  expect not has_link(tab)

  try_route(tab, "west ANT")
  expect tab.is_visible("Home!") and tab.count(css(".stars")) == 0
  for button in ["Back to drawing", "Try it"] { tab.click(button) }
  expect tally(tab) == "Bites 0" and tab.texts(css(".tile")) == ["T", "A", "N"]
  tab.click("Back to drawing")
  tab.reload()
  expect saved_draft(tab) == detour
  expect tab.stored_keys(:local).map(key => tab.stored(:local, key)) == kept
}

test "after any change the ant has to get home again, and the first link is as it was" {
  tab = open_editor(hop)
  first = share(tab, "west ANT", "Hop")
  tab.click("Share")
  expect shown_link(tab) == first
  tab.click("Close")

  press_keys(tab, "right right right right right #")
  expect not has_link(tab)
  tab.click("Try it")
  expect status(tab) == "No word is safe to bite from here. Spell one to see why."
  bite(tab, "left", "ANT")
  expect status(tab) == "A bite of 3 would land you in a spider's web." and not has_link(tab)
  tab.click("Back to drawing")
  tab.press("q")
  expect not has_link(tab)
  second = share(tab, "west ANT", "Hop")
  expect has_link(tab)
    and board_in(second) == ". . . . . Q ." + hop[13..]
    and board_in(first) == hop
  expect shelved(tab) == ["Hop", "Hop"]
}

test "the maker is told of a shorter way, and par is what the last try took" {
  tab = open_editor(detour)
  try_route(tab, long_way)
  expect verdict(tab) == "Par is 3, but there's a way in 1 bite."
  long = name_it(tab, "Long")
  tab.click("Restart")
  bite(tab, "left", "ANT")
  expect verdict(tab) == "Par is 1, and there's no shorter way." and not tab.is_visible("Copy")
  short = name_it(tab, "Short")
  expect shelved(tab) == ["Short"]
  expect tally(open_game(long, browser: "friend")) == "Bites 0, Par 3"
  expect tally(open_game(short, browser: "friend")) == "Bites 0, Par 1"
}

test "the maker is told if there's no telling whether a way is shorter" {
  set_time_limit(120s)
  tab = open_editor(model.thicket)
  try_route(tab, model.thicket_route)
  expect verdict(tab) == "Par is 20. I can't tell whether there's a shorter way."
  _ = name_it(tab, longest_emoji.repeat(30))
  expect tab.texts(css(".link-box code"))[0].size < 2000
}

test "a name that's blank or too long is refused, and a level can be named later, or renamed" {
  tab = open_editor(hop)
  try_route(tab, "west ANT")
  for name in ["", "  ", "蟻".repeat(31)] {
    tab.type("Name", name)
    tab.click("Get link")
    expect tab.texts(role(:alert)) == ["A name has 1 to 30 characters."]
    expect not tab.is_visible("Copy")
  }

  for button in ["Back to drawing", "Share"] { tab.click(button) }
  _ = name_it(tab, "Hpo")
  tab.click("Rename")
  address = name_it(tab, " {"蟻".repeat(30)} ")
  expect link.read(address[2..])?.level.name == "蟻".repeat(30)
  tab.click("Close")
  expect shelved(tab) == ["蟻".repeat(30)] and saved_draft(tab) == hop
}

test "Escape closes the Share dialog, and leaves the draft and its way home" {
  tab = open_editor(hop)
  try_route(tab, "west ANT")
  for button in ["Back to drawing", "Share"] { tab.click(button) }
  expect tab.is_visible("Share your level")
  tab.press("escape")
  expect tab.count(css("dialog")) == 0 and saved_draft(tab) == hop and tab.is_visible("Share")
}

test "a try's link is to the board that was tried, even if another tab draws meanwhile" {
  tab = open_editor(hop)
  other = open_editor()
  try_route(tab, "west ANT")
  other.press("q")
  expect board_in(name_it(tab, "Hop")) == hop
  tab.click("Back to drawing")
  expect not has_link(tab) and tab.is_visible("Column 1, row 1: Q")
}

test "if the browser won't save, a level still gets a link" {
  tab = open_editor(hop)
  tab.set_storage_full(true)
  try_route(tab, "west ANT")
  expect board_in(name_it(tab, "Hop")) == hop and tab.is_visible(css(".unsaved"))
  expect shelved(tab) == ["Hop"]
}
