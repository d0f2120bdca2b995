import test_tabs { BrowserTab, css }
import ./helpers { open_level, spell }

with test_tabs

// Whether every match is wholly inside a window of this size.
fn is_in_sight(tab: BrowserTab, target: Str, width: Int, height: Int) -> Bool {
  tab.bounding_boxes(target).all(box => {
    box.x >= 0.0
      and box.y >= 0.0
      and box.x + box.width <= F64(width)
      and box.y + box.height <= F64(height)
  })
}

// The largest level, with a bite ready.
fn open_ready_level() -> BrowserTab {
  tab = open_level("The Last Snap")
  tab.press("right")
  spell(tab, "MOTH")
  tab
}

test "on a small phone that's on its side, the landing can be seen from the Bite! button" {
  tab = open_ready_level()
  tab.resize(568, 320)
  tab.focus("Bite!")
  expect is_in_sight(tab, css("#board"), 568, 320)
}

test "on a narrow phone, the sound switch is on the screen" {
  tab = open_ready_level()
  tab.resize(320, 568)
  expect is_in_sight(tab, "Sound", 320, 568)
}
