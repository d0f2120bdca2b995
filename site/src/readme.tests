// The examples in README.md, step by step. Change them together.
import test_tabs { css, wait }
import ./editor_helpers { name_it, saved_draft, verdict }
import ./helpers { choose, level_name, open_game, open_level, press_keys, tally }
import ./levels/campaign

with test_tabs

test "Round the Bend is played as the README shows" {
  expect campaign.levels[1].map == """
    . ~ ~ . . . . . K
    . . ~ . . . . . O
    . . . . . . ~ . A
    R F N E @ ~ ~ ~ .
    . . . . . ~ ~ ~ ~
    . . . . . . . ~ ~
    . . . . . . . . ^
    """
  tab = open_level("Round the Bend")
  for (keys, said) in [
    ("f e r n", "FERN will throw you 4 squares east."),
    ("enter", "There's too little to bite to the west. Turn another way."),
    ("up", "Type or tap the letters ahead to spell a word."),
    ("o a k", "OAK will throw you 3 squares south."),
    ("enter", "7 squares in 2 bites, and not one step forward."),
  ] {
    press_keys(tab, keys)
    wait(2s)
    expect tab.is_visible(said)
  }

  expect tab.count(css(".home .earned")) == 3
}

test "Hop is made and sent as the README shows" {
  set_time_limit(120s)
  tab = open_game()
  choose(tab, "Make a level")
  press_keys(tab, "t a n @ right ~ right ~ right ^")
  expect saved_draft(tab).lines()[0] == "T A N @ ~ ~ ^ . ."
  tab.click("Try it")
  press_keys(tab, "a n t enter")
  wait(2s)
  expect verdict(tab) == "Par is 1, and there's no shorter way."
  address = name_it(tab, "Hop")
  tab.click("Copy")
  expect tab.copied()?.ends_with(address) == true

  friend = open_game(address, browser: "friend")
  expect level_name(friend) == "Hop" and tally(friend) == "Bites 0, Par 1"
}
