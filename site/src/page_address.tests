// Opening a link, and playing the level that it holds.
import test_tabs { css }
import ./helpers { ant, bite, choose, level_name, open_game, open_level, status, tally }
import ./rules/link
import ./rules/model
import ./rules/samples { detour, hop, link_to, long_way }

with test_tabs

const refusal =
  "That link can't be opened. It's cut short or damaged, or its route doesn't get home."

test "a link opens its level, whose stars aren't among the 60" {
  tab = open_game(link_to("Zoë's <b>hop</b> & 50% #1", hop, "west ANT"))
  expect level_name(tab) == "Zoë's <b>hop</b> & 50% #1" and tally(tab) == "Bites 0, Par 1"
  expect tab.address() == "/" and not tab.is_visible(refusal)
  bite(tab, "left", "TAN")
  expect tab.count(css(".home .earned")) == 3 and not tab.is_visible("Under par!")
  tab.click("Levels")
  expect tab.is_visible("0 of 60 stars")
}

test "a hint gives the shortest way and not the maker's, and taking it is under par" {
  tab = open_game(link_to("Detour", detour, long_way))
  expect tally(tab) == "Bites 0, Par 3"
  tab.click("Hint")
  expect status(tab) == "Face west, and look for a word of 3 letters."
  bite(tab, "left", "ANT")
  expect tab.count(css(".home .earned")) == 2 and tab.is_visible("Under par!")
}

test "a made level with the name of a numbered one shares nothing with it" {
  tab = open_game(link_to("Packed Lunch", hop, "west ANT"))
  expect tab.count(css(".heading .eyebrow", showing: "Level")) == 0
  tab.click("Hint")
  bite(tab, "left", "ANT")
  expect not tab.is_visible("Next level")
  tab.click("Choose a level")
  tab.click(css(".choice", text: "4 Packed Lunch"))
  expect tally(tab) == "Bites 0, Par 3, Seeds 0 of 1"
  expect tab.count(css(".heading .eyebrow", showing: "Level")) == 1
}

test "a reload opens a link's level where it was left, until another is chosen" {
  address = link_to("Detour", detour, long_way)
  tab = open_game(address)
  bite(tab, "up", "GO")
  tab.reload()
  expect level_name(tab) == "Detour" and tally(tab) == "Bites 1, Par 3"
  choose(tab, "Packed Lunch")
  tab.reload()
  expect level_name(tab) == "Packed Lunch"
  expect ant(open_game(address)) == "The ant is in column 4, row 5, facing north."
}

test "another link to the same board keeps its bites and hints, and brings its name and par" {
  tab = open_game(link_to("Long", detour, long_way))
  bite(tab, "up", "GO")
  tab.click("Hint")
  tab.visit(link_to("Short", detour, "west ANT"))
  for _ in 0..2 {
    expect level_name(tab) == "Short" and tally(tab) == "Bites 1, Par 1, Hints 1"
    tab.reload()
  }
}

test "a link that's cut short, changed or doesn't get home is refused, and nothing is lost" {
  whole = link_to("Hop", hop, "west ANT")
  middle = whole.size / 2
  tab = open_level("Packed Lunch")
  bite(tab, "left", "HAM")
  keys = tab.stored_keys(:local)
  for address in [
    whole[..whole.size - 1],
    whole[..middle] + (if whole[middle] == 'A' { "B" } else { "A" }) + whole[middle + 1..],
    "/#" + link.forged("Hop", hop, "east ANT"),
    "/#1",
    "/#%E0%A4%A",
  ] {
    tab.visit(address.replace("/#", "/?from=mail#"))
    expect tab.is_visible(refusal) and tab.stored_keys(:local) == keys
    expect level_name(tab) == "Packed Lunch" and tally(tab) == "Bites 1, Par 3, Seeds 0 of 1"
  }

  tab.click("Dismiss")
  expect not tab.is_visible(refusal)
}

test "a good link takes away the refusal of a bad one" {
  tab = open_game("/#1")
  expect tab.is_visible(refusal)
  tab.click("Levels")
  tab.visit(link_to("Hop", hop, "west ANT"))
  expect level_name(tab) == "Hop" and not tab.is_visible(refusal) and tab.count(css("dialog")) == 0
}

test "on a board that's full of words, a hint still says how far to undo" {
  tab = open_game(link_to("Chessboard", model.chessboard(), "west ONE"))
  tab.resize(360, 640)
  bite(tab, "left", "NEON")
  expect ant(tab) == "The ant is in column 11, row 6, facing west."
  tab.click("Hint")
  expect status(tab) == "There's no way home from here. Undo 1 bite."
}

test "a hint that can't tell says so, and isn't counted" {
  tab = open_game(link_to("Thicket", model.thicket, model.thicket_route))
  for _ in 0..2 {
    tab.click("Hint")
    expect status(tab) == "I can't tell, with so many ways to try. No hint is counted."
    expect tally(tab) == "Bites 0, Par 20, Seeds 0 of 4"
  }
}
