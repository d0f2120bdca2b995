// The keyboard. Letters spell, and every other key is in this list, which the help shows too.
import widgets/shortcuts { Command }
import ./focus
import ./play
import ./rules/grid { Direction }

pub type Action = face(Direction) | bite | erase | clear | undo | hint

pub const all: List<Command<Action>> = [
  Command { id: Action.face(:north), label: "Face north", keys: "up" },
  Command { id: Action.face(:east), label: "Face east", keys: "right" },
  Command { id: Action.face(:south), label: "Face south", keys: "down" },
  Command { id: Action.face(:west), label: "Face west", keys: "left" },
  Command { id: Action.bite, label: "Bite", keys: "enter" },
  Command { id: Action.erase, label: "Put a letter back", keys: "backspace" },
  Command { id: Action.clear, label: "Clear the word", keys: "escape" },
  Command { id: Action.undo, label: "Undo a bite", keys: "mod+z" },
  Command { id: Action.hint, label: "Take a hint", keys: "?" },
]

var listener = shortcuts.Listener()

pub fn press(event: KeyEvent) {
  focus.note_press(event)
  if event.in_text_field { return }

  // Enter presses a button that the player has tabbed to, or that's offered once the ant is home.
  // It presses no other, even with Shift held.
  if event.key == "Enter" {
    if play.is_home or focus.is_on_tabbed_button() { return }
    event.prevent_default()
  }

  if @listener.press(event, all) is some(chosen) {
    // Each hint costs stars, so each takes a press of its own.
    if chosen != :hint or not event.repeat { run(chosen) }
  } else if letter_of(event) is some(letter) {
    play.type_letter(letter)
  } else {
    return
  }

  // Otherwise the Enter after a word would press a button that had been tabbed to.
  if not play.is_won { Window.focus("board") }
}

fn letter_of(event: KeyEvent) -> u8? {
  if event.ctrl or event.meta or event.alt { return none }
  [letter] = event.key.bytes.upper_ascii() else return none
  if letter is 'A'..='Z' { letter } else { none }
}

fn run(chosen: Action) {
  match chosen {
    :face(facing) => play.face(facing)
    :bite => play.take_bite()
    :erase => play.erase_letter()
    :clear => play.clear_word()
    :undo => play.undo_bite()
    :hint => play.take_hint()
  }
}
