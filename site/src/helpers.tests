// Opens the page, plays it, and reads what it shows. editor_helpers.tests does that for the editor.
import test_tabs { BoundingBox, BrowserTab, css, open_tab, wait }
import ./rules/game { Bite }

// Few frames are drawn, since each takes a while in a browser with no GPU.
pub fn open_game(address: Str = "/", browser: Str = "tab") -> BrowserTab {
  tab = open_tab(address, browser: browser)
  tab.set_frame_rate(4)
  tab
}

// The window is small and still, so that each step is quick to draw.
pub fn open_small_game(width: Int = 360, height: Int = 640, browser: Str = "tab") -> BrowserTab {
  tab = open_game(browser: browser)
  tab.resize(width, height)
  tab.set_reduced_motion(true)
  tab
}

pub fn choose(tab: BrowserTab, name: Str) {
  tab.click("Levels")
  tab.click(css(".choice", showing: name))
}

pub fn open_level(name: Str) -> BrowserTab {
  tab = open_game()
  choose(tab, name)
  tab
}

// A hidden tab draws no frames, so the days pass at once. Tests start on 2027-03-01.
pub fn pass_days(tab: BrowserTab, days: Int) {
  tab.hide()
  wait(24h * days)
  tab.show()
}

pub fn tab_to(tab: BrowserTab, target: Str) {
  for _ in 0..40 {
    if tab.is_focused(target) { return }
    tab.press("tab")
  }

  panic("Tab doesn't reach it")
}

pub fn click_middle(tab: BrowserTab, box: BoundingBox) {
  tab.point_at(css("body"), box.x + box.width / 2.0, box.y + box.height / 2.0)
  tab.pointer_down()
  tab.pointer_up()
}

pub fn press_keys(tab: BrowserTab, keys: Str) {
  for key in keys.words() { tab.press(key) }
}

pub fn spell(tab: BrowserTab, word: Str) {
  for letter in word.lower_ascii().chars { tab.press("{letter}") }
}

// Turns by an arrow key, and waits for the ant to land.
pub fn bite(tab: BrowserTab, arrow: Str, word: Str) {
  tab.press(arrow)
  spell(tab, word)
  tab.press("enter")
  wait(1500ms)
}

// Turns by the Face buttons, and waits for no flight.
pub fn play_route(tab: BrowserTab, route: [Bite]) {
  for step in route {
    tab.click("Face {step.facing.name}")
    spell(tab, step.word)
    tab.press("enter")
  }
}

pub fn status(tab: BrowserTab) -> Text { tab.texts(css(".jaws [role=status]")).join("") }
pub fn spelled(tab: BrowserTab) -> Text { tab.texts(css(".word")).join("") }
pub fn tally(tab: BrowserTab) -> Text { tab.texts(css(".tally li")).join(", ") }
pub fn ant(tab: BrowserTab) -> Text { tab.name_of(css("#board")) }
pub fn level_name(tab: BrowserTab) -> Text { tab.texts(css(".heading h2")).join("") }

// The names that the level list marks.
pub fn marked(tab: BrowserTab) -> List<Text> {
  tab.click("Levels")
  names = tab.texts(css(".choice:has(.under-way) .name"))
  tab.click("Close")
  names
}

// The text of each level's button under "Made and shared", with its stars.
pub fn shelved(tab: BrowserTab) -> List<Text> {
  tab.click("Levels")
  listed = List.filled_by(tab.count(css(".made .choice")), i => {
    row = ".made li:nth-child({i + 1})"
    tab.texts(css("{row} .choice")).join("") + "*".repeat(tab.count(css("{row} .earned")))
  })

  tab.click("Close")
  listed
}

pub fn remove_row(tab: BrowserTab, row: Int) {
  tab.click("Levels")
  tab.click(css(".made li:nth-child({row}) button", text: "Remove"))
  tab.click(css(".confirm button", text: "Remove"))
  tab.click("Close")
}

// The link that's showing, without the site's name, as a test's tab needs it.
pub fn shown_link(tab: BrowserTab) -> Text {
  [address] = tab.texts(css(".link-box code")) else panic("there isn't just one link")
  "/#" + (address.cut('#').1 else panic("the link has no level"))
}
