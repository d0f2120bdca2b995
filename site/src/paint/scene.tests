import test_tabs
import ../helpers { bite }
import ../views/clearing { open_clearing, wait_for_frame }

with test_tabs

test "the letters on the ground are the map's" {
  set_time_limit(120s)
  clearing = open_clearing("Two for the Larder", 11, 10)
  expect clearing.read_row(:clod, 3, 1, 11) == "CEF.NA.ECHL"
  expect clearing.read_column(:clod, 10, 1, 10) == "MSHLAEIA.E"
}

test "the letters under a web or a toad's reach can still be read" {
  clearing = open_clearing("Bad Neighbors", 13, 11)
  expect clearing.read_row(:tinted, 6, 3, 9) == "EIDEO.O"
}

test "the letter that the ant stands on is shown in the corner of its square" {
  clearing = open_clearing("Pick Your Bite", 11, 7)
  bite(clearing.tab, "right", "LAP")
  wait_for_frame()
  expect clearing.read(:underfoot, 5.0, 4.0) == 'A'
}

test "everything on the map is drawn on its square" {
  expect open_clearing("Bad Neighbors", 13, 11).things() == """
    . . . . . ~ . . . . . . .
    . . . . . ~ . . . . ~ ~ ~
    . . . . . . . . . . . . .
    . . . . . . . & . . . . .
    . . . . * ~ ~ * . . . . .
    ~ ~ . . . . . ~ . ~ ~ . .
    . . . # . . ~ ~ & . . ~ ~
    . . . . . @ ~ . . . . . .
    . . . . . n ~ . . . . . .
    . . . . . . . . . . . . .
    . . . . . . . . . . . . .
    """
}

test "a seed goes once it's landed on, which opens the nest, and Undo puts it all back" {
  clearing = open_clearing("Packed Lunch", 11, 7)
  bite(clearing.tab, "left", "HAM")
  before_seed = """
    . . . . . . . ~ . . .
    . . . . . . . ~ . . .
    . . . . . . . . . . .
    _ _ _ . . . @ . . . .
    . . . . . ~ ~ . . . .
    ~ ~ . ~ ~ ~ . . . . .
    . . n ~ . ~ * . . . .
    """
  expect clearing.things() == before_seed
  bite(clearing.tab, "up", "MUD")
  expect clearing.things() == """
    . . . . . . _ ~ . . .
    . . . . . . _ ~ . . .
    . . . . . . _ . . . .
    _ _ _ . . . . . . . .
    . . . . . ~ ~ . . . .
    ~ ~ . ~ ~ ~ . . . . .
    . . ^ ~ . ~ @ . . . .
    """
  clearing.tab.click("Undo")
  expect clearing.things() == before_seed
}

test "a web is tinted all the time, and a toad's reach on every other landing" {
  clearing = open_clearing("Bad Neighbors", 13, 11)

  // Facing the puddle keeps the lit letters from covering any square.
  clearing.tab.press("right")
  expect clearing.tints() == """
    . . . . . . . . . . . . .
    . . . . . . . t . . . . .
    . . . . . . . t . . . . .
    . . . . . t t t t t . . .
    . . . . . . . t t . . . .
    . . w w w . . . t . . . .
    . . w w w . . . t t t . .
    . . w w w . . . t . . . .
    . . . . . . . . t . . . .
    . . . . . . . . . . . . .
    . . . . . . . . . . . . .
    """

  // A toad's own square is never safe, and the bite has made holes of two of the web's.
  bite(clearing.tab, "left", "IT")
  expect clearing.tints() == """
    . . . . . . . . . . . . .
    . . . . . . . . . . . . .
    . . . . . . . . . . . . .
    . . . . . . . t . . . . .
    . . . . . . . . . . . . .
    . . w w w . . . . . . . .
    . . w w w . . . t . . . .
    . . w . . . . . . . . . .
    . . . . . . . . . . . . .
    . . . . . . . . . . . . .
    . . . . . . . . . . . . .
    """
}
