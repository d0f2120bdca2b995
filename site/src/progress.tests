import test_tabs { css }
import ./helpers { bite, choose, level_name, open_game, open_level, tally }

with test_tabs

test "getting home earns stars, and a reload opens the first unfinished level" {
  tab = open_game()
  bite(tab, "left", "ANT")
  expect tab.is_visible("3 squares in 1 bite, and not one step forward.")
  tab.press("enter")
  expect tab.is_visible("Level 2 · Leaf Litter")
  bite(tab, "left", "FERN")
  bite(tab, "up", "OAK")
  expect tab.is_visible("7 squares in 2 bites, and not one step forward.")
  tab.reload()
  expect level_name(tab) == "Pick Your Bite"
  tab.click("Levels")
  expect tab.is_visible("6 of 60 stars") and tab.count(css(".choice .earned")) == 6
}

test "two tabs each keep the stars that they earn" {
  first = open_game()
  second = open_level("Round the Bend")
  bite(second, "left", "FERN")
  bite(first, "left", "ANT")
  bite(second, "up", "OAK")
  first.click("Levels")
  expect first.is_visible("6 of 60 stars") and level_name(first) == "First Snap"
}

test "choosing the level that's under way keeps its bites, and Undo on another doesn't reach them" {
  tab = open_level("Packed Lunch")
  bite(tab, "left", "HAM")
  expect tally(tab) == "Bites 1, Par 3, Seeds 0 of 1"
  choose(tab, "Packed Lunch")
  bite(tab, "up", "MUD")
  expect tally(tab) == "Bites 2, Par 3, Seeds 1 of 1"
  bite(tab, "right", "BN")
  choose(tab, "First Snap")
  tab.press("ctrl+z")
  expect tally(tab) == "Bites 0, Par 1" and tab.texts(css(".tile")) == ["T", "A", "N"]
}

test "saved stars that can't be read are ignored" {
  tab = open_game()
  tab.store(:local, "stars", `{"best":{"First Snap":99}}`)
  tab.reload()
  expect level_name(tab) == "First Snap"
}
