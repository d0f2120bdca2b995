// Coming back to a level, after a reload or a visit to another.
import test_tabs { css }
import ./helpers { ant, bite, choose, level_name, open_level, spell, spelled, tally }

with test_tabs

test "a reload goes back to a half-played level, and Undo works back to its start" {
  tab = open_level("Packed Lunch")
  bite(tab, "left", "HAM")
  bite(tab, "up", "MUD")
  tab.reload()
  expect level_name(tab) == "Packed Lunch" and tally(tab) == "Bites 2, Par 3, Seeds 1 of 1"
  expect ant(tab) == "The ant is in column 7, row 7, facing north."
  for _ in 0..2 { tab.click("Undo") }
  expect tally(tab) == "Bites 0, Par 3, Seeds 0 of 1"
  expect ant(tab) == "The ant is in column 4, row 4, facing west."
}

test "a level keeps its bites while another is played, but not a word that was being spelled" {
  tab = open_level("Packed Lunch")
  bite(tab, "left", "HAM")
  spell(tab, "RI")
  choose(tab, "First Snap")
  bite(tab, "left", "ANT")
  choose(tab, "Packed Lunch")
  expect tally(tab) == "Bites 1, Par 3, Seeds 0 of 1" and spelled(tab) == ""
  expect ant(tab) == "The ant is in column 7, row 4, facing west."
}
