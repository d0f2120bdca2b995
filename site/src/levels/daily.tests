import test_tabs { css, wait }
import ../helpers { choose, open_game, spell, tally }

const test_day = Date { year: 2027, month: 3, day: 1 }

test "every day of a year has a trail of five bites, with two seeds" {
  set_time_limit(120s)
  for offset in 0..365 {
    trail = level_on(test_day.plus_days(offset) else panic("there's no such date"))
    expect trail.par() == 5 and trail.start.seeds.size == 2
  }
}

test "today's trail can be won, and tomorrow brings another" with test_tabs {
  tab = open_game()
  choose(tab, "Trail of 2027-03-01")
  expect tally(tab) == "Bites 0, Par 5, Seeds 0 of 2"
  for step in level_on(test_day).route {
    tab.click("Face {step.facing.name}")
    spell(tab, step.word)
    tab.press("enter")
  }

  wait(2s)
  tab.click("Choose a level")
  expect tab.count(css(".choice .earned")) == 3 and tab.is_visible("0 of 60 stars")
  tab.click("Close")
  tab.hide()
  wait(24h)
  tab.show()
  tab.click("Levels")
  expect tab.is_visible("Trail of 2027-03-02") and tab.count(css(".choice .earned")) == 0
}
