import test_tabs { css, wait }
import ./helpers { ant, bite, open_game, open_level, spell, spelled, status, tally }

with test_tabs

test "a word is previewed, and only counts once it's bitten" {
  tab = open_game()
  expect tab.texts(css(".tile")) == ["T", "A", "N"] and tab.is_disabled("Bite!")
  for letter in ["A", "N", "T"] { tab.click(css(".tile", text: letter)) }
  expect status(tab) == "ANT will throw you 3 squares east."
  expect ant(tab) == "The ant is in column 4, row 3, facing west."
  expect tally(tab) == "Bites 0, Par 1"
  tab.click("Bite!")
  expect ant(tab) == "The ant is in column 7, row 3, facing west."
  expect tally(tab) == "Bites 1, Par 1" and tab.texts(css(".bitten li")) == ["ANT"]
}

test "each mistake is explained, and Enter doesn't bite" {
  tab = open_game()
  for (typed, shown, reason) in [
    ("N", "N", "A word needs at least two letters."),
    ("AN", "AN", "A bite of 2 would land you in a puddle."),
    ("AT", "AT_", "Keep going. This bite has to use all of the nearest 3 letters."),
    ("NTA", "NTA", "NTA isn't in the word list."),
    ("NN", "N", "There's no N left in the letters ahead."),
  ] {
    bite(tab, "left", typed)
    expect spelled(tab) == shown and status(tab) == reason and tally(tab) == "Bites 0, Par 1"
    tab.press("escape")
  }
}

test "letters can be put back, and turning drops a half-spelled word" {
  tab = open_game()
  spell(tab, "TAN")
  tab.press("backspace")
  expect spelled(tab) == "TA_"
  tab.click(css(".tile", text: "T"))
  expect spelled(tab) == "A_"
  tab.click("Face north")
  expect spelled(tab) == "" and tab.count(css(".tile")) == 0
  expect status(tab) == "There's too little to bite to the north. Turn another way."
}

test "Undo and Restart put the ant and the letters back" {
  tab = open_game()
  for tool in ["Undo", "Restart"] {
    expect tab.is_disabled(tool)
    bite(tab, "left", "TAN")
    tab.click(tool)
    expect ant(tab) == "The ant is in column 4, row 3, facing west."
    expect tab.texts(css(".tile")) == ["T", "A", "N"] and tally(tab) == "Bites 0, Par 1"
  }
}

test "Undo takes back one bite at a time, and doesn't leave it ready to be bitten again" {
  tab = open_level("Packed Lunch")
  bite(tab, "left", "HAM")
  bite(tab, "up", "MUD")
  tab.click("Undo")
  expect ant(tab) == "The ant is in column 7, row 4, facing north."
  expect tally(tab) == "Bites 1, Par 3, Seeds 0 of 1" and tab.is_disabled("Bite!")
  tab.click("Undo")
  expect ant(tab) == "The ant is in column 4, row 4, facing west."
  expect tally(tab) == "Bites 0, Par 3, Seeds 0 of 1" and tab.is_disabled("Undo")
}

test "a word that's ready after a stray letter, or in the last bite's flight, is previewed" {
  tab = open_level("Round the Bend")
  spell(tab, "FERXN")
  expect status(tab) == "FERN will throw you 4 squares east."
  for key in ["enter", "up", "o", "a", "k"] { tab.press(key) }
  expect status(tab) == "OAK will throw you 3 squares south."
}

test "a stray letter after a word that's ready doesn't hide where it will land" {
  tab = open_game()
  spell(tab, "ANTS")
  expect tab.is_enabled("Bite!")
  expect status(tab) == "There's no S left in the letters ahead. ANT will throw you 3 squares east."
}

test "no key leaves a bite ready without saying where it lands" {
  set_time_limit(120s)
  tab = open_level("Round the Bend")
  for key in ["x", "f", "?", "left", "up", "backspace", "ctrl+z", "escape", "tab"] {
    for step in ["left", "escape"] { tab.press(step) }
    spell(tab, "FERN")
    tab.press(key)
    expect tab.is_enabled("Bite!") == status(tab).ends_with("FERN will throw you 4 squares east.")
  }
}

test "random play never makes the page panic, or hides a preview behind a flight" {
  set_time_limit(120s)
  tab = open_level("Packed Lunch")
  bite(tab, "left", "HAM")
  spell(tab, "G")
  tab.run_random_steps(60)
  expect tab.is_visible("Levels") or tab.is_visible("Close")
}

test "a second word can be typed while the ant is in the air, and Enter twice bites once" {
  tab = open_level("Round the Bend")
  for key in ["f", "e", "r", "n", "enter", "enter", "up", "o", "a", "k", "enter", "enter"] {
    tab.press(key)
  }

  expect status(tab) == "Snap!" and not tab.is_visible("Home!")
  wait(2s)
  expect tab.is_visible("Home!") and tab.texts(css(".bitten li")) == ["FERN", "OAK"]
}

test "a bite can be undone in midair" {
  tab = open_game()
  for key in ["a", "n", "t", "enter", "ctrl+z"] { tab.press(key) }
  wait(2s)
  expect ant(tab) == "The ant is in column 4, row 3, facing west."
  expect status(tab) == "Type or tap the letters ahead to spell a word."
}

test "with reduced motion, the ant lands at once" {
  tab = open_game()
  tab.set_reduced_motion(true)
  for key in ["a", "n", "t", "enter"] { tab.press(key) }
  expect tab.is_visible("Home!")
}

test "keys don't reach the game while the help is open" {
  tab = open_game()
  spell(tab, "NA")
  tab.click("Help")
  expect tab.is_visible("Put a letter back")
    and tab.has_text(css("dialog"), "repeated hint is free")
  tab.press("t")
  tab.press("escape")
  expect not tab.is_visible("Put a letter back") and spelled(tab) == "NA"
}

test "the largest level fits a phone, and can be played by touch" {
  tab = open_level("The Last Snap")
  tab.resize(360, 740)
  expect not tab.overflows_horizontally(css("html"))
  tab.tap("Face east")
  for letter in ["M", "O", "T", "H"] { tab.tap(css(".tile", text: letter)) }
  tab.tap("Bite!")
  expect ant(tab) == "The ant is in column 5, row 7, facing east."
}

test "the sound stays off after a reload" {
  tab = open_game()
  expect tab.attribute("Sound", "aria-pressed") == "true"
  tab.click("Sound")
  tab.reload()
  expect tab.attribute("Sound", "aria-pressed") == "false"
}
