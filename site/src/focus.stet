// How the focus came to a control. A click leaves it there just as Tab does, but the keys are then
// still for the board.

// Whether Columns or Rows has been clicked since Tab was last pressed. The page doesn't hear a key
// that's pressed in an open list, so a Tab that only closes one doesn't count.
var was_list_clicked = false

pub fn note_list_click() { @was_list_clicked = true }

pub fn note_press(event: KeyEvent) {
  if event.key == "Tab" { @was_list_clicked = false }
}

fn is_on(selector: Str) -> Bool { not Window.find("{selector}:focus", "").is_empty() }

pub fn is_on_clicked_list() -> Bool { @was_list_clicked and is_on("select") }
