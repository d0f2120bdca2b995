// Who gets a key: the board, or the control that has the focus. What the board then does with it is
// in play_keys.stet and drawing_keys.stet. A key that's pressed in a dialog never comes here.
import widgets/shortcuts { Command }
import ./drawing_keys
import ./focus { Holder }
import ./play
import ./play_keys

type Screen = playing | home | drawing

// A shortcut is Shift with an arrow, or a key with Ctrl or Meta.
type Kind = enter | space | shortcut | other

// The first row that matches decides.
table is_for_board(holder: Holder, kind: Kind, screen: Screen) -> Bool {
  // A list that was tabbed to has no use for shortcuts, and a slide often follows a resize.
  :tabbed_list                | :shortcut        | _                 => true

  // Otherwise it keeps every key, and so does the field for a level's name.
  :tabbed_list or :text_field | _                | _                 => false

  // Enter and Space press a button that was tabbed to.
  :tabbed_button              | :enter or :space | _                 => false

  // In play, Space presses a clicked button too, and so does Enter once the ant is home.
  _                           | :space           | :playing or :home => false
  _                           | :enter           | :home             => false

  // A button that disables itself drops the focus, and one press too many on it mustn't draw.
  :nothing                    | :enter or :space | :drawing          => false

  // Every other key is the board's, even after a click on a button or a list.
  _                           | _                | _                 => true
}

var listener = shortcuts.Listener()

pub fn press(event: KeyEvent) {
  focus.note_press(event)
  holder = focus.holder()
  if not is_for_board(holder, kind_of(event), screen()) { return }
  if would_work_a_control(event, holder) { event.prevent_default() }
  if play.is_drawing {
    drawing_keys.run(action_for(event, drawing_keys.all, drawing_keys.typed) else return)
  } else {
    play_keys.run(action_for(event, play_keys.all, play_keys.typed) else return, event.repeat)
    if play.is_won { return }
  }

  // Otherwise the Enter that comes next would press a button that had been tabbed to.
  Window.focus("board")
}

// The digit that's being typed in Columns or Rows, unless the key is for the board.
pub fn digit_for_list(event: KeyEvent) -> Int? {
  if is_for_board(focus.holder(), kind_of(event), screen()) { return none }
  (try character_of(event)).to_int()
}

fn screen() -> Screen {
  if play.is_drawing { :drawing } else if play.is_home { :home } else { :playing }
}

fn kind_of(event: KeyEvent) -> Kind {
  if event.key == "Enter" { return :enter }
  if event.key == " " { return :space }
  is_shifted_arrow = event.shift and event.key.starts_with("Arrow")
  if is_shifted_arrow or event.ctrl or event.meta { :shortcut } else { :other }
}

// With Ctrl, Meta or Alt, a key types nothing, so the browser keeps its own shortcuts.
fn character_of(event: KeyEvent) -> Text? {
  if event.ctrl or event.meta or event.alt or event.key.char_count() != 1 { return none }
  event.key
}

// Whether the browser would press a clicked button at this key, or open or change a clicked list.
fn would_work_a_control(event: KeyEvent, holder: Holder) -> Bool {
  match event.key {
    "Enter" | " " => true
    "ArrowUp" | "ArrowDown" | "Home" | "End" | "PageUp" | "PageDown" | "F4" =>
      holder == :clicked_list
    else => holder == :clicked_list and character_of(event) is not none
  }
}

// The command that has this key, or else what `typed` makes of its character, in capitals.
fn action_for<T: Copy>(event: KeyEvent, commands: [Command<T>], typed: fn(u8) -> T?) -> T? {
  // The listener would leave a list nearly all its keys, but this one has been given to the board.
  on_board = KeyEvent { ..event, in_text_field: false }
  if @listener.press(on_board, commands) is some(chosen) { return chosen }
  [symbol] = (try character_of(event)).bytes.upper_ascii() else return none
  typed(symbol)
}
