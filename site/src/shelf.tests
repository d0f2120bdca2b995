// The list of levels that were made and shared.
import test_tabs { css, open_blank_tab }
import ./helpers {
  ant, bite, choose, level_name, open_game, remove_row, shelved, shown_link, tally,
}
import ./rules/samples { detour, hop, link_to, long_way, made_of }

with test_tabs

test "levels are known by their boards, even if they have the same name" {
  tab = open_game(link_to("First Snap", detour, long_way))
  bite(tab, "up", "GO")
  tab.visit(link_to("First Snap", hop, "west ANT"))
  bite(tab, "left", "ANT")
  expect shelved(tab) == ["First Snap***", "First Snap Under way"]
  tab.click("Levels")
  expect tab.count(css(".choice .earned")) == 3 and tab.count(css(".under-way")) == 1
  expect tab.count(css(".choice[aria-current=true]")) == 1 and tab.is_visible("0 of 60 stars")
  tab.click(css(".choice", showing: "Packed Lunch"))
  tab.reload()
  expect level_name(tab) == "Packed Lunch"

  remove_row(tab, 1)
  expect shelved(tab) == ["First Snap Under way"]
  tab.click("Levels")
  tab.click(css(".made .choice"))
  expect tally(tab) == "Bites 1, Par 3"
    and ant(tab) == "The ant is in column 4, row 5, facing north."
}

test "another link to a board takes its place at the top of the list, and keeps its stars" {
  tab = open_game(link_to("Scenic", detour, long_way))
  bite(tab, "left", "ANT")
  tab.visit(link_to("Hop", hop, "west ANT"))
  choose(tab, "Scenic")
  tab.reload()
  expect shelved(tab) == ["Hop", "Scenic***"]
  tab.visit(link_to("Short", detour, "west ANT"))
  expect shelved(tab) == ["Short***", "Hop"]
}

test "each level offers its link" {
  address = link_to("Hop", hop, "west ANT")
  tab = open_game(address)
  for button in ["Levels", "Link", "Copy"] { tab.click(button) }
  expect shown_link(tab) == address and tab.is_visible("Copied.")
  expect tab.copied() == tab.texts(css(".link-box code"))[0]
  expect tab.texts(css(".link-box code"))[0].starts_with("http")
}

test "Remove asks first, and forgets the level's stars, bites and hints in every tab" {
  address = link_to("Detour", detour, long_way)
  tab = open_game(address)
  bite(tab, "left", "ANT")
  tab.click("Restart")
  bite(tab, "up", "GO")
  tab.click("Hint")
  other = open_game()
  for button in ["Levels", "Remove", "Cancel", "Close"] { tab.click(button) }
  expect shelved(tab) == ["Detour Under way***"] and tally(other) == "Bites 1, Par 3, Hints 1"

  remove_row(tab, 1)
  for seen in [tab, other] {
    expect shelved(seen).is_empty() and level_name(seen) == "First Snap"
  }

  tab.visit(address)
  expect shelved(other) == ["Detour"] and tally(tab) == "Bites 0, Par 3"
}

test "a kept level that's damaged is left out, and the others aren't touched" {
  tab = open_game(link_to("Detour", detour, long_way))
  tab.visit(link_to("Hop", hop, "west ANT"))
  hop_key = prefix + made_of("Hop", hop, "west ANT").level.id
  kept = tab.stored(:local, hop_key) else panic("nothing was kept")
  wrong_board = json.encode(Entry { number: 9, link: link_to("Other", detour, "west ANT")[2..] })
  for damaged in ["", kept[..20], kept.replace(`"1`, `"1A`), wrong_board] {
    tab.store(:local, hop_key, damaged)
    tab.reload()
    expect shelved(tab) == ["Detour"] and level_name(tab) == "First Snap"
  }
}

test "if the browser won't save, the page says so, and a link still opens" {
  tab = open_blank_tab()
  tab.set_storage_full(true)
  tab.visit(link_to("Detour", detour, long_way))
  tab.set_frame_rate(4)
  expect level_name(tab) == "Detour" and tab.is_visible(css(".unsaved"))
  bite(tab, "up", "GO")
  for name in ["Packed Lunch", "Detour"] { choose(tab, name) }
  expect tally(tab) == "Bites 1, Par 3" and shelved(tab) == ["Detour Under way"]
  remove_row(tab, 1)
  expect shelved(tab).is_empty() and not tab.is_visible(css(".unsaved"))
}
