// The keyboard. Letters spell, and every other key is in this list, which the help shows too.
import widgets/shortcuts { Command }
import ./play
import ./rules/grid { Direction }

pub type Action = face(Direction) | bite | erase | clear | undo | hint

pub const all: List<Command<Action>> = [
  Command { id: Action.face(:north), label: "Face north", keys: "up" },
  Command { id: Action.face(:east), label: "Face east", keys: "right" },
  Command { id: Action.face(:south), label: "Face south", keys: "down" },
  Command { id: Action.face(:west), label: "Face west", keys: "left" },
  Command { id: Action.bite, label: "Bite", keys: "enter" },
  Command { id: Action.erase, label: "Put a letter back", keys: "backspace" },
  Command { id: Action.clear, label: "Clear the word", keys: "escape" },
  Command { id: Action.undo, label: "Undo a bite", keys: "mod+z" },
  Command { id: Action.hint, label: "Take a hint", keys: "?" },
]

// Until a bite is ready, Enter is left to whichever button has the focus.
live available = all.filter(command => command.id != :bite or play.is_ready)

var listener = shortcuts.Listener()

pub fn press(event: KeyEvent) {
  if @listener.press(event, @available) is some(chosen) {
    run(chosen)
  } else if letter_of(event) is some(letter) {
    play.type_letter(letter)
  } else {
    return
  }

  // Otherwise Enter after a misspelled word would press the last button that was clicked.
  if not play.is_won { Window.focus("board") }
}

fn letter_of(event: KeyEvent) -> u8? {
  if event.ctrl or event.meta or event.alt { return none }
  [letter] = event.key.bytes.upper_ascii() else return none
  if letter is 'A'..='Z' { letter } else { none }
}

fn run(chosen: Action) {
  match chosen {
    :face(facing) => play.face(facing)
    :bite => play.take_bite()
    :erase => play.erase_letter()
    :clear => play.clear_word()
    :undo => play.undo_bite()
    :hint => play.take_hint()
  }
}
