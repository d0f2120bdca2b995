import test_tabs { BrowserTab, css }
import ./editor_helpers { open_editor, try_route }
import ./helpers {
  choose, click_middle, open_game, open_small_game, press_keys, spell, spelled, status, tally,
}
import ./rules/samples { hop }

with test_tabs

test "a letter spells with Shift held, but not with Ctrl, Alt or Meta" {
  tab = open_game()
  press_keys(tab, "ctrl+a alt+a meta+a")
  expect spelled(tab) == ""
  tab.press("shift+a")
  expect spelled(tab) == "A_"
}

test "Enter on Clear the word clears it, and doesn't bite it" {
  tab = open_game()
  spell(tab, "ANT")
  tab.press_in("Clear the word", "enter")
  expect tally(tab) == "Bites 0, Par 1" and spelled(tab) == ""
}

test "Enter leaves a clicked word as it is, if it can't be bitten" {
  tab = open_game()
  for letter in ["N", "T", "A"] { tab.click(css(".tile", text: letter)) }
  tab.press("enter")
  expect spelled(tab) == "NTA" and status(tab) == "NTA isn't in the word list."
}

// Starts again with one bite taken and the next one ready, so that no button is disabled. The hints
// spell both words, and leave the focus on the board.
fn get_ready(tab: BrowserTab) {
  for key in ["muted", "attempt/Pick Your Bite"] { tab.store(:local, key, none) }
  tab.reload()
  for key in ["?", "?", "enter", "?", "?"] { tab.press(key) }
}

fn open_third_level() -> BrowserTab {
  tab = open_small_game(height: 700)
  choose(tab, "Pick Your Bite")
  get_ready(tab)
  expect tab.count(css("button:disabled")) == 0
  tab
}

test "Enter does what Space does, on every button that's reached by Tab" {
  set_time_limit(5m)
  tab = open_third_level()
  for (move, buttons) in [("shift+tab", "header button"), ("tab", ".panel button")] {
    get_ready(tab)
    for moves in 1..=tab.count(css(buttons)) {
      screens = ["enter", "space"].map(key => {
        get_ready(tab)
        for _ in 0..moves { tab.press(move) }
        expect tab.count(css("button:focus")) == 1
        tab.press(key)
        tab.screen()
      })

      expect screens[0] == screens[1]
    }
  }
}

test "after a click on any button, Enter takes the bite that's ready or does nothing" {
  set_time_limit(5m)
  tab = open_third_level()
  for button in tab.bounding_boxes(css("button")) {
    get_ready(tab)
    click_middle(tab, button)
    if tab.is_visible(css("dialog")) { tab.click("Close") }
    (screen, word, is_ready) = (tab.screen(), spelled(tab), tab.is_enabled("Bite!"))
    tab.press("enter")
    if is_ready {
      expect tab.texts(css(".bitten li")) == ["LAP", word]
    } else {
      expect tab.screen() == screen
    }
  }
}

test "a Tab in a dialog, or one that switches tabs, doesn't give Enter to a clicked button" {
  tab = open_game()
  spell(tab, "ANT")
  tab.click("Levels")
  match each(0..2) {
    0 => for key in ["tab", "escape"] { tab.press(key) }
    else => {
      tab.click("Close")
      tab.press("ctrl+tab")
    }
  }

  expect tab.is_focused("Levels")
  tab.press("enter")
  expect tally(tab) == "Bites 1, Par 1" and not tab.is_visible(css("dialog"))
}

test "Enter with Shift doesn't press a clicked button either" {
  tab = open_game()
  tab.click("Hint")
  tab.press("shift+enter")
  expect tally(tab) == "Bites 0, Par 1, Hints 1"
}

test "holding the hint key takes one hint, and doesn't give the word away" {
  tab = open_game()
  tab.key_down("?")
  tab.key_repeat("?")
  tab.key_up("?")
  expect tally(tab) == "Bites 0, Par 1, Hints 1" and spelled(tab) == ""
}

test "holding any key takes no more hints or bites than pressing it once" {
  set_time_limit(5m)
  tab = open_third_level()
  for command in all {
    get_ready(tab)
    if command.id != :bite { tab.press("enter") }
    keys = command.keys.split('+').list().map(key => if key == "mod" { "ctrl" } else { key })
    for key in keys { tab.key_down(key) }
    (hints, bites) = (tab.texts(css(".tally li", showing: "Hints")), tab.count(css(".bitten li")))
    for _ in 0..3 { tab.key_repeat(keys[keys.size - 1]) }
    for key in keys { tab.key_up(key) }
    expect tab.texts(css(".tally li", showing: "Hints")) == hints
    expect tab.count(css(".bitten li")) <= bites
  }
}

test "in a level, Space presses a button that was only clicked" {
  tab = open_game()
  tab.click("Hint")
  tab.press("space")
  expect tally(tab) == "Bites 0, Par 1, Hints 2"
}

test "in a level, Enter is for the board when nothing has the focus" {
  tab = open_game()
  expect tab.count(css("#board:focus")) == 0
  tab.press("enter")
  expect tab.count(css("#board:focus")) == 1
}

test "no key reaches the game from the field for a level's name" {
  tab = open_editor(hop)
  try_route(tab, "west ANT")
  press_keys(tab, "a left ctrl+z escape")
  expect tab.is_focused("Name") and tally(tab) == "Bites 1"
}
