import test_tabs { css, wait }
import ./helpers {
  bite, choose, level_name, open_game, open_level, pass_days, play_route, spell, spelled, status,
  tally,
}
import ./levels/campaign

with test_tabs

test "a hint nudges, the next spells the word, and repeating it is free" {
  tab = open_level("Pick Your Bite")
  tab.click("Hint")
  expect status(tab) == "Face east, and look for a word of 3 letters." and spelled(tab) == ""
  tab.click("Hint")
  tab.press("?")
  expect spelled(tab) == "LAP" and tally(tab) == "Bites 0, Par 3, Hints 2"
  tab.press("enter")
  tab.click("Hint")
  expect status(tab) == "Face south, and look for a word of 3 letters."
  tab.click("Undo")
  expect status(tab) == "Type or tap the letters ahead to spell a word."
}

test "a hint says how far to go back from a dead end" {
  tab = open_level("Small Mouthfuls")
  bite(tab, "left", "ICE")
  tab.click("Hint")
  expect status(tab) == "There's no way home from here. Undo 1 bite."
}

test "a hint won't spell a rude word, and isn't counted then, but the player may bite it" {
  tab = open_game()
  pass_days(tab, 45)
  choose(tab, "Trail of 2027-04-15")
  bite(tab, "down", "IT")
  tab.click("Hint")
  expect status(tab) == "Face east, and look for a word of 4 letters."
  for _ in 0..2 {
    tab.click("Hint")
    expect spelled(tab) == "" and tally(tab) == "Bites 1, Par 5, Seeds 0 of 2, Hints 1"
    expect status(tab) == "Face east, and look for a word of 4 letters. I won't spell this one."
  }

  spell(tab, "TITS")
  tab.press("enter")
  expect tab.texts(css(".bitten li")) == ["IT", "TITS"]
  pass_days(tab, 1)
  tab.reload()
  expect level_name(tab) == "Trail of 2027-04-15" and tally(tab).starts_with("Bites 2,")
  expect tally(tab).ends_with("Hints 1")
}

test "a hint that's asked for again after Undo is free" {
  tab = open_level("Pick Your Bite")
  for key in ["?", "?", "enter", "ctrl+z", "?"] { tab.press(key) }
  expect status(tab) == "Face east, and look for a word of 3 letters." and spelled(tab) == ""
  tab.click("Hint")
  expect tally(tab) == "Bites 0, Par 3, Hints 2" and spelled(tab) == "LAP"
}

test "a hint is free again after another word of the same direction and length" {
  tab = open_level("Pick Your Bite")
  bite(tab, "right", "LAP")
  tab.click("Hint")
  expect tally(tab) == "Bites 1, Par 3, Hints 1"
  tab.click("Undo")
  bite(tab, "right", "PAL")
  tab.click("Hint")
  expect tally(tab) == "Bites 1, Par 3, Hints 1"
  tab.click("Hint")
  expect tally(tab) == "Bites 1, Par 3, Hints 2" and spelled(tab) == "ASH"
}

test "hints outlast Restart and a reload, until the ant gets home" {
  tab = open_level("Pick Your Bite")
  for key in ["?", "?", "enter", "ctrl+z", "?", "?", "enter"] { tab.press(key) }
  tab.click("Restart")
  tab.reload()
  for (figures, stars) in [("Bites 0, Par 3, Hints 2", 2), ("Bites 0, Par 3", 3)] {
    expect tally(tab) == figures
    for (arrow, word) in [("right", "LAP"), ("down", "ASH"), ("left", "STEM")] {
      bite(tab, arrow, word)
    }

    expect tab.count(css(".home .earned")) == stars
    tab.click("Restart")
  }
}

test "six hints earn one star even after a reload, and Undo from home still has them" {
  tab = open_level("Pick Your Bite")
  for key in ["?", "?", "enter", "?", "?", "enter", "?", "?"] { tab.press(key) }
  tab.reload()
  expect tally(tab) == "Bites 2, Par 3, Hints 6" and spelled(tab) == ""
  bite(tab, "left", "STEM")
  expect tab.count(css(".home .earned")) == 1
  tab.click("Undo")
  expect tally(tab) == "Bites 2, Par 3, Hints 6"
  tab.reload()
  expect tally(tab) == "Bites 2, Par 3, Hints 6"
}

test "hints cost stars even after Undo from home, and the best result is kept" {
  tab = open_game()
  for (hint_count, earned, best) in [(1, 2, 2), (0, 3, 3), (2, 2, 3)] {
    for _ in 0..hint_count { tab.click("Hint") }
    tab.press("escape")
    bite(tab, "left", "ANT")
    tab.click("Undo")
    bite(tab, "left", "ANT")
    expect tab.count(css(".home .earned")) == earned
    tab.click("Levels")
    expect tab.is_visible("{best} of 60 stars")
    tab.click(css(".choice", showing: "First Snap"))
  }
}

test "every level's route can be played through on the page" {
  set_time_limit(5m)
  tab = open_game()
  for puzzle in campaign.levels {
    play_route(tab, puzzle.checked().route)
    wait(2s)
    expect tab.is_visible(puzzle.name) and tab.is_visible("Home!")
    tab.press("enter")
  }

  expect tab.is_visible("60 of 60 stars")
}
