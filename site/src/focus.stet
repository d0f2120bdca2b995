// What has the focus, and whether it was tabbed to or only clicked, which the browser doesn't say.

// The lists are Columns and Rows. `clicked` is a button, or wherever else a click left the focus.
pub type Holder =
  | board
  | clicked
  | clicked_list
  | tabbed_list
  | tabbed_button
  | text_field
  | nothing

// Whether the pointer has been pressed more recently than Tab.
var is_pointing = false

// Whether Columns or Rows has been clicked since Tab was last pressed. The page doesn't hear a key
// that's pressed in an open list, so a Tab that only closes one doesn't count.
var was_list_clicked = false

pub fn note_pointer() { @is_pointing = true }
pub fn note_list_click() { @was_list_clicked = true }

// With Ctrl or Meta, Tab goes to another tab or window, and the focus stays where it was.
fn is_tab(event: KeyEvent) -> Bool { event.key == "Tab" and not event.ctrl and not event.meta }

pub fn note_press(event: KeyEvent) {
  if not is_tab(event) { return }
  @is_pointing = false
  @was_list_clicked = false
}

// A Tab that comes into the page from the browser's own bar is only heard as it's let go. So is one
// with Alt that brings the window back, or one in a dialog, but those leave the focus on whatever
// was clicked.
pub fn note_release(event: KeyEvent) {
  if is_tab(event) and not event.alt and not has("dialog") { @is_pointing = false }
}

fn has(selector: Str) -> Bool { not Window.find(selector, "").is_empty() }

pub fn holder() -> Holder {
  if has("#board:focus") { return :board }
  if has("select:focus") {
    return if @was_list_clicked { :clicked_list } else { :tabbed_list }
  }

  if has("input:focus") { return :text_field }
  if @is_pointing { return :clicked }
  if has("button:focus") { :tabbed_button } else { :nothing }
}
