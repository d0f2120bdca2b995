import test_tabs { css }
import ./helpers { open_game, spell, spelled, status, tally }

with test_tabs

test "Enter on Clear the word clears it, and doesn't bite it" {
  tab = open_game()
  spell(tab, "ANT")
  tab.press_in("Clear the word", "enter")
  expect tally(tab) == "Bites 0, Par 1" and spelled(tab) == ""
}

test "Enter leaves a clicked word as it is, if it can't be bitten" {
  tab = open_game()
  for letter in ["N", "T", "A"] { tab.click(css(".tile", text: letter)) }
  tab.press("enter")
  expect spelled(tab) == "NTA" and status(tab) == "NTA isn't in the word list."
}
