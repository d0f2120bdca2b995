import test_tabs { TestColor }
import ../helpers { bite, spell }
import ../views/clearing { Clearing, leaf_green, open_clearing, warning_red }

with test_tabs

// The ant starts in column 8 of row 4, which reads T C N R A E E @ A P L.
fn open_crossroads() -> Clearing { open_clearing("Pick Your Bite", 11, 7) }

test "the letters ahead are lit, as far as the jaws reach" {
  set_time_limit(120s)
  clearing = open_crossroads()
  clearing.tab.press("left")
  expect clearing.read_row(:tile, 4, 1, 11) == "..NRAEE...."
  clearing.tab.press("right")
  expect clearing.read_row(:tile, 4, 7, 11) == "..APL"
  clearing.tab.press("up")
  expect clearing.read_column(:tile, 8, 1, 5) == ".YS.."
  clearing.tab.press("down")
  expect clearing.read_column(:tile, 8, 3, 7) == "..ELO"
}

test "the letters that are picked turn gold, and stay where they lie" {
  clearing = open_crossroads()
  clearing.tab.press("left")
  spell(clearing.tab, "RE")
  gold = TestColor { r: 255, g: 201, b: 77, a: 255 }
  picked = [3.0, 4.0, 5.0, 6.0, 7.0].filter(column => clearing.color(column - 0.36, 4.0) == gold)
  expect picked == [4.0, 7.0]
  expect clearing.read(:picked_tile, 4.0, 4.0) == 'R'
    and clearing.read(:picked_tile, 7.0, 4.0) == 'E'
}

test "each ring is behind the ant, as many squares as its number says" {
  set_time_limit(120s)
  clearing = open_crossroads()
  clearing.tab.press("right")
  expect clearing.read_row(:number, 4, 3, 11) == "..32....."
  clearing.tab.press("up")
  expect clearing.read_column(:number, 8, 1, 7) == ".....2."
  clearing.tab.press("down")
  expect clearing.read_column(:number, 8, 1, 7) == "32....."

  // A bite of four or five would land outside the clearing.
  clearing.tab.press("left")
  expect clearing.read_row(:number, 4, 3, 11) == ".......23"
}

test "a ring is green where it's safe to land, and red where it isn't" {
  // The ant starts in column 6 of row 8, and a toad watches column 9.
  clearing = open_clearing("Bad Neighbors", 13, 11)
  clearing.tab.press("left")
  expect clearing.read_row(:number, 8, 7, 12) == ".2345."
  for (column, is_safe) in [(8.0, true), (9.0, false), (10.0, true), (11.0, true)] {
    expect clearing.color(column - 0.45, 7.68) == if is_safe { leaf_green } else { warning_red }
    expect (clearing.color(column, 8.42) == leaf_green) == is_safe
  }
}

test "the rings and the letters ahead follow the ant, and stop at a hole" {
  clearing = open_crossroads()
  bite(clearing.tab, "right", "LAP")
  expect clearing.read_row(:tile, 4, 6, 11) == "EE...."
  expect clearing.read_row(:number, 4, 1, 7) == "..2...."
}
