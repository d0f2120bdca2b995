// What the keys do in a level or a try. Letters spell, and every other key is in this list, which
// the help shows too.
import widgets/shortcuts { Command }
import ./play
import ./rules/grid { Direction }
import ./rules/ground { Letter }

pub type Action = face(Direction) | spell(Letter) | bite | erase | clear | undo | hint

pub const all: List<Command<Action>> = [
  Command { id: Action.face(:north), label: "Face north", keys: "up" },
  Command { id: Action.face(:east), label: "Face east", keys: "right" },
  Command { id: Action.face(:south), label: "Face south", keys: "down" },
  Command { id: Action.face(:west), label: "Face west", keys: "left" },
  Command { id: Action.bite, label: "Bite", keys: "enter" },
  Command { id: Action.erase, label: "Put a letter back", keys: "backspace" },
  Command { id: Action.clear, label: "Clear the word", keys: "escape" },
  Command { id: Action.undo, label: "Undo a bite", keys: "mod+z" },
  Command { id: Action.hint, label: "Take a hint", keys: "?" },
]

pub fn typed(symbol: u8) -> Action? { :spell(try Letter.of(symbol)) }

pub fn run(chosen: Action, is_held: Bool) {
  match chosen {
    :face(facing) => play.face(facing)
    :spell(letter) => play.type_letter(letter)
    :bite => play.take_bite()
    :erase => play.erase_letter()
    :clear => play.clear_word()
    :undo => play.undo_bite()

    // Each hint costs stars, so each takes a press of its own.
    :hint => if not is_held { play.take_hint() }
  }
}
