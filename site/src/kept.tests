// Coming back to a level, after a reload or a visit to another.
import test_tabs { css }
import ./editor_helpers { saved_draft, size, square }
import ./helpers {
  ant, bite, choose, level_name, marked, open_game, open_level, pass_days, shelved, spell, spelled,
  status, tally,
}
import ./rules/samples { hop }

with test_tabs

test "a reload goes back to a half-played level, and Undo works back to its start" {
  tab = open_level("Packed Lunch")
  bite(tab, "left", "HAM")
  bite(tab, "up", "MUD")
  tab.reload()
  expect level_name(tab) == "Packed Lunch" and tally(tab) == "Bites 2, Par 3, Seeds 1 of 1"
  expect ant(tab) == "The ant is in column 7, row 7, facing north."
  for _ in 0..2 { tab.click("Undo") }
  expect tally(tab) == "Bites 0, Par 3, Seeds 0 of 1"
  expect ant(tab) == "The ant is in column 4, row 4, facing west."
}

test "a level keeps its bites while another is played, but not a word that was being spelled" {
  tab = open_level("Packed Lunch")
  bite(tab, "left", "HAM")
  spell(tab, "RI")
  choose(tab, "First Snap")
  bite(tab, "left", "ANT")
  expect marked(tab) == ["Packed Lunch"]
  choose(tab, "Packed Lunch")
  expect tally(tab) == "Bites 1, Par 3, Seeds 0 of 1" and spelled(tab) == ""
  expect ant(tab) == "The ant is in column 7, row 4, facing west."
}

test "coming back takes no bite, and shows no flight" {
  tab = open_level("Packed Lunch")
  for key in ["left", "h", "a", "m", "enter"] { tab.press(key) }
  expect status(tab) == "Snap!"
  for name in ["First Snap", "Packed Lunch"] { choose(tab, name) }
  expect status(tab) == "Type or tap the letters ahead to spell a word."
  expect tab.texts(css(".bitten li")) == ["HAM"] and tab.stored(:local, "stars") is none
}

test "a reload opens an earlier day's trail" {
  tab = open_game()
  pass_days(tab, 45)
  choose(tab, "Trail of 2027-04-15")
  bite(tab, "down", "IT")
  bite(tab, "right", "TITS")
  pass_days(tab, 1)
  tab.reload()
  expect level_name(tab) == "Trail of 2027-04-15" and tab.texts(css(".bitten li")) == ["IT", "TITS"]
}

test "an earlier day's trail is in the level list for as long as it's under way" {
  tab = open_game()
  pass_days(tab, 45)
  choose(tab, "Trail of 2027-04-15")
  bite(tab, "down", "IT")
  choose(tab, "First Snap")
  pass_days(tab, 2)
  tab.click("Levels")
  expect tab.texts(css(".choice", showing: "Trail"))
    == ["Trail of 2027-04-17", "Trail of 2027-04-15 Under way"]
  tab.click(css(".choice", showing: "Trail of 2027-04-15"))
  expect tab.texts(css(".bitten li")) == ["IT"]
  tab.click("Restart")
  tab.click("Levels")
  expect tab.texts(css(".choice", showing: "Trail")) == ["Trail of 2027-04-17"]
}

test "a new tab opens the level that was last open, unless the ant got home there" {
  first = open_level("Round the Bend")
  expect level_name(open_game()) == "Round the Bend"
  bite(first, "left", "FERN")
  bite(first, "up", "OAK")
  expect level_name(open_game()) == "First Snap"
  first.click("Undo")
  last = open_game()
  expect level_name(last) == "Round the Bend" and tally(last) == "Bites 1, Par 2"
}

test "a kept bite that the rules refuse starts its level afresh, and costs no stars" {
  tab = open_game()
  bite(tab, "left", "ANT")
  choose(tab, "Packed Lunch")
  bite(tab, "left", "HAM")
  text = tab.stored(:local, "attempt/Packed Lunch") else panic("nothing was kept")
  tab.store(:local, "attempt/Packed Lunch", text.replace("west", "north"))
  tab.reload()
  expect level_name(tab) == "Packed Lunch" and tally(tab) == "Bites 0, Par 3, Seeds 0 of 1"
  expect marked(tab).is_empty()
  for (arrow, word) in [("left", "HAM"), ("up", "MUD"), ("right", "BONE")] {
    bite(tab, arrow, word)
  }

  expect tab.is_visible("Home!")
  tab.click("Levels")
  expect tab.has_text(css(".total"), "6 of 60 stars")
}

test "what can't be read starts one level afresh, and leaves the others as they were" {
  tab = open_level("Packed Lunch")
  bite(tab, "left", "HAM")
  tab.store(:local, "attempt/First Snap", `{"bites":[{"fac`)
  for name in ["Nowhere", "Trail of 2027-02-30"] {
    tab.store(:session, "last open", name)
    tab.reload()
    expect level_name(tab) == "First Snap" and tally(tab) == "Bites 0, Par 1"
  }

  choose(tab, "Packed Lunch")
  expect tally(tab) == "Bites 1, Par 3, Seeds 0 of 1"
}

test "if the browser won't save, the player is told, and changing level still loses nothing" {
  warning = "This browser won't save your place, so a reload would lose it."
  tab = open_level("Packed Lunch")
  tab.set_storage_full(true)
  bite(tab, "left", "HAM")
  for name in ["First Snap", "Packed Lunch"] { choose(tab, name) }
  expect tab.is_visible(warning) and tally(tab) == "Bites 1, Par 3, Seeds 0 of 1"
  expect marked(tab) == ["Packed Lunch"]
  tab.set_storage_full(false)
  bite(tab, "up", "MUD")
  expect not tab.is_visible(warning)
  tab.reload()
  expect tally(tab) == "Bites 2, Par 3, Seeds 1 of 1"
}

test "two tabs keep their own levels' hints, and on one level the last to move is kept" {
  (first, second) = (open_level("Packed Lunch"), open_level("Pick Your Bite"))
  for tab in [first, second, second] { tab.click("Hint") }
  for tab in [first, second] { tab.reload() }
  expect tally(first) == "Bites 0, Par 3, Seeds 0 of 1, Hints 1"
  expect tally(second) == "Bites 0, Par 3, Hints 2"
  expect marked(first) == ["Pick Your Bite", "Packed Lunch"]

  choose(first, "Pick Your Bite")
  bite(first, "right", "PAL")
  bite(second, "right", "LAP")
  first.reload()
  expect first.texts(css(".bitten li")) == ["LAP"] and tally(first) == "Bites 1, Par 3, Hints 2"
}

// An earlier version wrote these. Never change them: people's browsers hold texts like them.
const saved_earlier: List<(Text, Text)> = [
  ("stars", `{"best":{"First Snap":3,"Trail of 2027-03-01":1}}`),
  (
    "attempt/Packed Lunch",
    `{"bites":[{"facing":"west","word":"HAM"}],"hints":{"charges":[{"position":[{"facing":"west","length":3}],"kind":"nudge"}]}}`,
  ),
  (
    "made/board/BwMuLi4uLi4uVEFOQH5-Xi4uLi4uLi4",
    `{"number":1,"link":"1AQ8HAy4uLi4uLi5UQU5Afn5eLi4uLi4uLkhvcA4b278c5b"}`,
  ),
  ("last open", "board/BwMuLi4uLi4uVEFOQH5-Xi4uLi4uLi4"),
  ("draft", "BwNRLi4uLi4uVEFOQH5-Xi4uLi4uLi4"),
  ("muted", "true"),
]

test "what an earlier version saved still opens" {
  first = open_game()
  for (key, text) in saved_earlier { first.store(:local, key, text) }
  tab = open_game()
  expect level_name(tab) == "Hop" and tab.attribute("Sound", "aria-pressed") == "false"
  expect marked(tab) == ["Packed Lunch"] and shelved(tab) == ["Hop"]
  tab.click("Levels")
  expect tab.is_visible("3 of 60 stars")
  tab.click(css(".choice", showing: "Packed Lunch"))
  expect tally(tab) == "Bites 1, Par 3, Seeds 0 of 1, Hints 1"
  choose(tab, "Make a level")
  expect square(tab) == "Column 1, row 1: Q" and size(tab) == "7 by 3"
  expect saved_draft(tab) == "Q" + hop[1..]
}
