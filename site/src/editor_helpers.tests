// Opens the editor, draws, tries and names a draft, and reads what the editor shows.
import test_tabs { BrowserTab, css }
import ./helpers { choose, open_small_game, play_route, press_keys, shown_link }
import ./rules/board { Board }
import ./rules/samples { board_of, map_of, route_of }

const draft_key = "draft"

pub const spoiled = "Your way home fails. Slide back, or Try it."

pub fn open_editor(map: Str? = none, browser: Str = "tab") -> BrowserTab {
  tab = open_small_game(browser: browser)
  if map is some(drawing) { set_draft(tab, drawing) }
  choose(tab, "Make a level")
  tab
}

pub fn set_draft(tab: BrowserTab, map: Str) { tab.store(:local, draft_key, board_of(map).code()) }

pub fn saved_draft(tab: BrowserTab) -> Text {
  code = tab.stored(:local, draft_key) else return "nothing"
  map_of(Board.from_code(code) else panic("the draft can't be read"))
}

// Types a map from the top left corner, where the cursor has to be.
pub fn type_map(tab: BrowserTab, map: Str) {
  for y, line in map.lines() {
    if y > 0 { press_keys(tab, "left ".repeat(line.size / 2 + 1) + "down") }
    for symbol in line.words() {
      tab.press(symbol.lower_ascii())
      if symbol[0] is not 'A'..='Z' { tab.press("right") }
    }
  }
}

pub fn try_route(tab: BrowserTab, route: Str) {
  tab.click("Try it")
  play_route(tab, route_of(route))
}

// Returns the link.
pub fn name_it(tab: BrowserTab, name: Str) -> Text {
  tab.type("Name", name)
  tab.click("Get link")
  shown_link(tab)
}

// Gets home, names the level and goes back to drawing. Returns the link.
pub fn share(tab: BrowserTab, route: Str, name: Str) -> Text {
  try_route(tab, route)
  address = name_it(tab, name)
  tab.click("Back to drawing")
  address
}

pub fn has_link(tab: BrowserTab) -> Bool { tab.is_visible("Share") or tab.count(css(".share")) > 0 }
pub fn verdict(tab: BrowserTab) -> Text { tab.texts(css(".share > [role=status]")).join("") }
pub fn square(tab: BrowserTab) -> Text { tab.texts(css(".trial > [role=status]")).join("") }
pub fn size(tab: BrowserTab) -> Text { "{tab.value("Columns")} by {tab.value("Rows")}" }
