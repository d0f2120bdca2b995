import test_tabs { TestColor, wait }
import ../helpers { ant, bite, open_level, spell, spelled, status, tally }
import ./clearing { Clearing, leaf_green, open_clearing, warning_red }

with test_tabs

const hole_black = TestColor { r: 6, g: 4, b: 3, a: 255 }

// The preview's thick ring covers this point, and an option's thin one doesn't.
fn ring_color(clearing: Clearing, column: F64, row: F64) -> TestColor {
  clearing.color(column, row + 0.387)
}

test "a bite is spelled and taken on the board, and lands where its ring was drawn" {
  clearing = open_clearing("Round the Bend", 9, 7)
  expect ring_color(clearing, 9.0, 4.0) != leaf_green
  for column in [2.0, 4.0, 1.0, 3.0] { clearing.click(column, 4.0) }
  expect spelled(clearing.tab) == "FERN" and ring_color(clearing, 9.0, 4.0) == leaf_green
  expect clearing.color(1.0, 4.0) != hole_black

  clearing.click(9.0, 4.0)
  wait(2s)
  expect ant(clearing.tab) == "The ant is in column 9, row 4, facing west."
  for column in 1..=9 {
    expect (clearing.color(F64(column), 4.0) == hole_black) == (column <= 4)
  }

  // The ant's red abdomen points east, away from the bite.
  expect clearing.color(9.2, 3.94) == TestColor { r: 221, g: 85, b: 32, a: 255 }
}

test "a press in line turns the ant, and one that's out of line or outside does nothing" {
  clearing = open_clearing("Pick Your Bite", 11, 7)
  clearing.click(11.0, 4.0)
  clearing.click(2.0, 2.0)
  clearing.click(8.0, 0.0)
  expect ant(clearing.tab) == "The ant is in column 8, row 4, facing east."
  expect spelled(clearing.tab) == "L__"
}

test "an unsafe landing is ringed in red, and pressing it doesn't bite" {
  clearing = open_clearing("First Snap", 8, 5)
  spell(clearing.tab, "AN")
  expect ring_color(clearing, 6.0, 3.0) == warning_red
  clearing.click(6.0, 3.0)
  expect tally(clearing.tab) == "Bites 0, Par 1"
}

fn is_reddened(color: TestColor) -> Bool { color.r > color.g + 70 }

test "a toad's reach is red while it watches, and not while it dozes" {
  clearing = open_clearing("Forty Winks", 11, 9)
  expect is_reddened(clearing.color(1.0, 8.3)) and not is_reddened(clearing.color(2.0, 9.3))
  bite(clearing.tab, "down", "HE")
  expect not is_reddened(clearing.color(1.0, 8.3))
}

test "the player is told when no bite is left" {
  tab = open_level("Pick Your Bite")
  bite(tab, "right", "LAP")
  bite(tab, "down", "ASH")
  expect not status(tab).starts_with("No word")
  tab.click("Restart")
  bite(tab, "right", "PA")
  expect status(tab) == "No word is safe to bite from here. Undo, and try another way."
}
