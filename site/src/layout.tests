import test_tabs { BrowserTab, css, open_blank_tab }
import ./editor_helpers { name_it, saved_draft, set_draft, spoiled, try_route }
import ./helpers { bite, choose, open_level, pass_days, spell, status }
import ./levels/campaign
import ./rules/model
import ./rules/samples { link_to, longest_emoji }

with test_tabs

// Whether every match is wholly inside a window of this size.
fn is_in_sight(tab: BrowserTab, target: Str, width: Int, height: Int) -> Bool {
  tab.bounding_boxes(target).all(box => {
    box.x >= 0.0
      and box.y >= 0.0
      and box.x + box.width <= F64(width)
      and box.y + box.height <= F64(height)
  })
}

// The largest level, with a bite ready.
fn open_ready_level() -> BrowserTab {
  tab = open_level("The Last Snap")
  tab.press("right")
  spell(tab, "MOTH")
  tab
}

test "on a small phone that's on its side, the landing can be seen from the Bite! button" {
  tab = open_ready_level()
  tab.resize(568, 320)
  tab.focus("Bite!")
  expect is_in_sight(tab, css("#board"), 568, 320)
}

test "on a narrow phone, the sound switch is on the screen" {
  tab = open_ready_level()
  tab.resize(320, 568)
  expect is_in_sight(tab, "Sound", 320, 568)
}

// Scrolls from the top, until the lower of the status line and the button is clear of the edge.
fn scroll_to_bite(tab: BrowserTab, height: Int) {
  tab.scroll_by(css(".heading h2"), 0.0, -2000.0)
  boxes = tab.bounding_boxes(css(".jaws > [role=status], .jaws > button"))
  bottom = boxes.map(box => box.y + box.height).max() else panic("the controls are missing")
  tab.scroll_by(css(".heading h2"), 0.0, max(bottom + 20.0 - F64(height), 0.0))
}

test "from 320 by 480 up, the board, the status line and Bite! can all be seen at once" {
  set_time_limit(5m)

  // Five letters make the controls as wide as they get.
  tab = open_level("Pick Your Bite")
  tab.press("left")
  spell(tab, "RANEE")
  sides = [320, 375, 480, 568, 667, 820, 1100]
  for width in sides {
    for height in sides.filter(side => max(side, width) >= 480) {
      tab.resize(width, height)
      expect not tab.overflows_horizontally(css("html, .jaws, .tools"))
      scroll_to_bite(tab, height)
      for target in [css("#board"), css(".jaws > [role=status]"), "Bite!"] {
        expect is_in_sight(tab, target, width, height)
      }

      // Shrinking the board to nothing would fit too, but its letters couldn't be read.
      board = tab.bounding_box(css("#board"))
      expect min(board.width, board.height) >= 220.0
    }
  }
}

// The panel scrolls by itself, so what's in the window could still be cut off by its edge.
fn shows_whole_bite(tab: BrowserTab, width: Int, height: Int) -> Bool {
  controls = css(".tile, .jaws > [role=status], .jaws > button")
  panel = tab.bounding_box(css(".panel"))
  is_in_sight(tab, css("#board"), width, height)
    and is_in_sight(tab, controls, width, height)
    and tab.bounding_boxes(controls)
      .all(box => box.y >= panel.y and box.y + box.height <= panel.y + panel.height)
}

test "on a phone that's on its side, the board, letters, status line and Bite! need no scrolling" {
  tab = open_ready_level()
  for (width, height) in [(800, 390), (667, 375)] {
    tab.resize(width, height)
    expect tab.count(css(".tile")) == 4 and shows_whole_bite(tab, width, height)
  }
}

// A touch screen's buttons and text are larger, so it's the tighter fit.
fn open_touch_screen() -> BrowserTab {
  tab = open_blank_tab()
  tab.add_touch_screen()
  tab.visit("/")
  tab.set_frame_rate(4)
  tab
}

test "on a touch screen, the header is on one row from 360 pixels up" {
  set_time_limit(5m)
  tab = open_touch_screen()
  if each(false, true) { choose(tab, "Make a level") }
  for width in [360, 375, 390, 399, 400, 401, 412, 479, 480, 667, 832, 833] {
    for height in [375, 640, 900] {
      tab.resize(width, height)
      title = tab.bounding_box(css("h1"))
      for button in ["Levels", "Help", "Sound"] {
        box = tab.bounding_box(button)
        expect box.y <= title.y + title.height / 2.0 <= box.y + box.height
        expect box.x >= title.x + title.width and min(box.width, box.height) >= 44.0
      }

      expect not tab.overflows_horizontally(css("html, .game > header"))
    }
  }
}

// These include the sizes on both sides of each change of layout.
fn expect_fit_sideways(tab: BrowserTab) {
  for width in [667, 832, 833, 932, 1920] {
    for height in [375, 430, 592, 593, 666, 704, 705, 831].filter(side => side < width) {
      tab.resize(width, height)
      expect shows_whole_bite(tab, width, height)
      expect not tab.overflows_horizontally(css("html, .panel, .jaws"))
    }
  }
}

test "in any sideways window from 667 by 375 up, the longest messages need no scrolling" {
  set_time_limit(5m)

  // This has the longest tip, and a hint makes the tally longer.
  tab = open_touch_screen()
  choose(tab, "Pick Your Bite")
  tab.click("Hint")
  spell(tab, "LAPX")
  expect status(tab) == "There's no X left in the letters ahead. LAP will throw you 3 squares west."
  expect_fit_sideways(tab)

  tab.press("left")
  spell(tab, "RANEE")
  expect tab.count(css(".tile")) == 5
  expect_fit_sideways(tab)

  // This has the longest name, and the longest hint.
  pass_days(tab, 45)
  choose(tab, "Trail of 2027-04-15")
  bite(tab, "down", "IT")
  for _ in 0..2 { tab.press("?") }
  expect status(tab).ends_with("I won't spell this one.")
  expect_fit_sideways(tab)
}

test "every level opens with no need to scroll, even if the last one was scrolled" {
  set_time_limit(5m)
  (width, height) = each((667, 375), (667, 593), (833, 593), (832, 705))
  tab = open_touch_screen()
  tab.resize(width, height)
  for puzzle in campaign.levels.reversed() {
    choose(tab, puzzle.name)
    expect shows_whole_bite(tab, width, height)
    tab.press("?")
    expect shows_whole_bite(tab, width, height)
    tab.scroll_by(css(".jaws"), 0.0, 2000.0)
  }
}

test "the level list opens with Make a level and today's trail in view" {
  set_time_limit(5m)
  tab = open_touch_screen()
  tab.visit(link_to("Thicket", model.thicket, model.thicket_route))
  for (width, height) in [(320, 480), (480, 320), (360, 640), (667, 375), (1280, 720)] {
    tab.resize(width, height)
    tab.click("Levels")
    dialog = tab.bounding_box(css("dialog"))
    for target in ["Make a level", css(".choice", showing: "Trail of 2027-03-01")] {
      box = tab.bounding_box(target)
      expect is_in_sight(tab, target, width, height)
      expect box.y >= dialog.y and box.y + box.height <= dialog.y + dialog.height
    }

    expect not tab.overflows_horizontally(css("dialog"))
    tab.click("Close")
  }
}

test "a made level's name, however wide, pushes no control out of a sideways window" {
  set_time_limit(5m)
  name = each("W".repeat(30), "﷽".repeat(30), "a" + "\u{301}".repeat(500))
  tab = open_touch_screen()
  tab.visit(link_to(name, model.thicket, model.thicket_route))
  bite(tab, "left", "AHA")
  tab.press("?")
  expect_fit_sideways(tab)
  tab.resize(320, 480)
  expect not tab.overflows_horizontally(css("html"))
}

test "on a phone either way round, the largest draft is drawn and tried with no scrolling" {
  set_time_limit(5m)
  (width, height) = each((360, 640), (390, 844), (667, 375), (844, 390))
  tab = open_touch_screen()
  tab.resize(width, height)
  set_draft(tab, model.chessboard())
  choose(tab, "Make a level")
  for _ in 0..2 {
    expect is_in_sight(
      tab,
      css("#board, .brushes button, .keypad button, .trial > *"),
      width,
      height,
    )
    expect not tab.overflows_horizontally(css("html, .trial, .brushes button, .keypad button"))
    board = tab.bounding_box(css("#board"))
    expect min(board.width, board.height) >= 280.0

    try_route(tab, "west ONE")
    test_tabs.wait(2s)
    expect is_in_sight(tab, "Name", width, height)
    _ = name_it(tab, longest_emoji.repeat(30))
    expect is_in_sight(tab, "Copy", width, height)
      and not tab.overflows_horizontally(css("html, .share"))
    tab.click("Back to drawing")
  }
}

test "on a phone either way round, each slide button is tapped with the whole board in view" {
  set_time_limit(5m)
  (width, height) = each((320, 568), (360, 560), (360, 640), (568, 320), (667, 375))
  tab = open_touch_screen()
  tab.resize(width, height)
  set_draft(tab, model.chessboard())
  choose(tab, "Make a level")
  try_route(tab, "west ONE")
  tab.click("Back to drawing")
  drawn = saved_draft(tab)
  tab.scroll_by(css(".keypad"), 0.0, -2000.0)
  slides = tab.bounding_box(css(".slides"))
  tab.scroll_by(css(".keypad"), 0.0, max(slides.y + slides.height + 20.0 - F64(height), 0.0))
  buttons = tab.bounding_boxes(css(".slides button"))

  // The fourth slide takes the nest over the edge. No button moves from under the finger as Share
  // and the message take each other's place.
  for i, way in "right right right right up down left left left left".words().list() {
    tab.tap("Slide {way}")
    expect tab.is_visible(spoiled) == (3 <= i <= 5) and tab.is_visible("Share") != (3 <= i <= 5)
    expect (saved_draft(tab) == drawn) == (i == 9)
    expect is_in_sight(tab, css("#board, .trial > *, .slides button"), width, height)
    expect tab.bounding_boxes(css(".slides button")) == buttons
    expect not tab.overflows_horizontally(css("html, .trial, .slides"))
  }
}
