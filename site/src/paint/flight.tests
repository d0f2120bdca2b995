import test_tabs
import ../helpers { spell }
import ../views/clearing { Clearing, ant_red, open_clearing, wait_for_frame }

with test_tabs

// The column and row of the middle of the ant's body, looking between two corners of the clearing.
fn find_ant(clearing: Clearing, from: (Int, Int), to: (Int, Int)) -> (F64, F64) {
  var points = List<(F64, F64)>()
  for y in 6 * from.1 - 3..=6 * to.1 + 3 {
    for x in 6 * from.0 - 3..=6 * to.0 + 3 {
      (column, row) = (F64(x) / 6.0, F64(y) / 6.0)
      if clearing.drawn_color(column, row) == ant_red { points.push((column, row)) }
    }
  }

  expect not points.is_empty()
  count = F64(points.size)
  ((points.sum(point => point.0) / count).round(), (points.sum(point => point.1) / count).round())
}

// Bites, and gives the square that the ant is seen over in each frame until it has landed.
fn watch(clearing: Clearing, word: Str, from: (Int, Int), to: (Int, Int)) -> List<(F64, F64)> {
  spell(clearing.tab, word)
  clearing.tab.press("enter")
  var seen = List<(F64, F64)>()
  for _ in 0..5 {
    wait_for_frame()
    seen.push(find_ant(clearing, from, to))
  }

  seen
}

// Whether the ant is seen on its way, never turns back, and ends on its landing.
fn is_flight(seen: [F64], start: F64, landing: F64) -> Bool {
  seen == seen.sorted() and seen.any(place => start < place < landing) and seen.last() == landing
}

test "the ant is seen to fly from where it bit to where it lands" {
  clearing = open_clearing("Round the Bend", 9, 7)
  columns = watch(clearing, "FERN", (5, 3), (9, 4)).map(square => square.0)
  expect is_flight(columns, 5.0, 9.0)
  clearing.tab.press("up")
  rows = watch(clearing, "OAK", (9, 4), (9, 7)).map(square => square.1)
  expect is_flight(rows, 4.0, 7.0)
}

test "the squares are counted off as the ant passes over them" {
  clearing = open_clearing("Round the Bend", 9, 7)
  spell(clearing.tab, "FERN")
  clearing.tab.press("enter")
  wait_for_frame()
  expect clearing.read_row(:number, 4, 3, 7) == "...12"
}
