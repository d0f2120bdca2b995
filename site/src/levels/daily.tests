import test_tabs { BrowserTab, css, open_blank_tab, wait }
import ../helpers { ant, choose, open_game, open_level, play_route, tally }
import ../rules/samples { route_of }
import ../rules/words

const test_day = Date { year: 2027, month: 3, day: 1 }

// How many squares of two trails hold the same thing.
fn squares_in_common(a: Level, b: Level) -> Int {
  a.start.ground.spots().count(spot => a.start.ground.at(spot) == b.start.ground.at(spot))
}

test "every day of a year has a trail of its own, of five bites and with two seeds" {
  set_time_limit(120s)
  var earlier = List<Level>()
  for offset in 0..365 {
    trail = level_on(test_day.plus_days(offset) else panic("there's no such date"))
    expect trail.par() == 5 and trail.start.seeds.size == 2
    expect trail.route.all(bite => words.is_everyday(bite.word))

    // A trail has 120 squares, and only a few match another's by chance.
    expect earlier.all(other => squares_in_common(trail, other) < 40 and trail.route != other.route)
    earlier.push(trail)
  }
}

test "a trail is the same whenever it's grown, and isn't another year's" {
  day = each(
    Date { year: 1969, month: 12, day: 31 },
    Date { year: 1970, month: 1, day: 1 },
    Date { year: 2028, month: 2, day: 29 },
    Date { year: 2028, month: 3, day: 1 },
    Date { year: 9999, month: 12, day: 31 },
  )
  expect level_on(day) == level_on(day) and level_on(day).name == "Trail of {day}"
  expect squares_in_common(level_on(day), level_on(test_day)) < 40
}

fn play_through(tab: BrowserTab, trail: Level) {
  play_route(tab, trail.route)
  wait(2s)
}

test "today's trail can be won, and tomorrow brings another" with test_tabs {
  tab = open_game()
  choose(tab, "Trail of 2027-03-01")
  expect tally(tab) == "Bites 0, Par 5, Seeds 0 of 2"
  play_through(tab, level_on(test_day))
  tab.click("Choose a level")
  expect tab.count(css(".choice .earned")) == 3 and tab.is_visible("0 of 60 stars")
  tab.click("Close")
  tab.hide()
  wait(24h)
  tab.show()
  tab.click("Levels")
  expect tab.is_visible("Trail of 2027-03-02") and tab.count(css(".choice .earned")) == 0

  // It's tomorrow's board that opens, and not just its name.
  tab.click(css(".choice", showing: "Trail of 2027-03-02"))
  play_through(tab, level_on(Date { year: 2027, month: 3, day: 2 }))
  expect tab.is_visible("Home!") and tally(tab) == "Bites 5, Par 5, Seeds 2 of 2"
}

// This was written down from the page. Never change it: a day's trail is the same for everyone.
test "the trail of 2027-03-01 is the one that it has always been" with test_tabs {
  tab = open_level("Trail of 2027-03-01")
  expect ant(tab).starts_with("The ant is in column 5, row 7,")
  play_route(tab, route_of("west BOOK, east LOT, south RUN, east FRONT, south SO"))
  wait(2s)
  expect ant(tab).starts_with("The ant is in column 1, row 2,")
  expect tab.is_visible("17 squares in 5 bites, and not one step forward.")
}

test "the day is the player's own" with test_tabs {
  tab = open_blank_tab()
  tab.set_time_zone("Pacific/Honolulu")
  tab.visit("/")
  tab.click("Levels")
  expect tab.is_visible("Trail of 2027-02-28")
}
