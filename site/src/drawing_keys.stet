// What the keys do while a level is being drawn. A letter or a map's symbol puts down its piece,
// and every other key is in this list, which the help shows too.
import widgets/shortcuts { Command }
import ./rules/board { Piece }
import ./rules/grid { Direction }
import ./workshop

pub type Action =
  | move(Direction)
  | slide(Direction)
  | place(Piece)
  | press
  | switch_typing
  | backspace
  | undo

// Some keyboards make the symbols hard to type, so each piece has a digit as well.
pub const all: List<Command<Action>> = [
  Command { id: Action.move(:north), label: "Move up", keys: "up" },
  Command { id: Action.move(:east), label: "Move right", keys: "right" },
  Command { id: Action.move(:south), label: "Move down", keys: "down" },
  Command { id: Action.move(:west), label: "Move left", keys: "left" },
  Command { id: Action.slide(:north), label: "Slide up", keys: "shift+up" },
  Command { id: Action.slide(:east), label: "Slide right", keys: "shift+right" },
  Command { id: Action.slide(:south), label: "Slide down", keys: "shift+down" },
  Command { id: Action.slide(:west), label: "Slide left", keys: "shift+left" },
  Command { id: Action.switch_typing, label: "Type across or down", keys: "/" },
  Command { id: Action.place(:moss), label: "Moss (.)", keys: "1" },
  Command { id: Action.place(:puddle), label: "Puddle (~)", keys: "2" },
  Command { id: Action.place(:hole), label: "Hole (_)", keys: "3" },
  Command { id: Action.place(:spider), label: "Spider (#)", keys: "4" },
  Command { id: Action.place(:toad), label: "Toad (&)", keys: "5" },
  Command { id: Action.place(:seed), label: "Seed (*)", keys: "6" },
  Command { id: Action.place(:nest), label: "Nest (^)", keys: "7" },
  Command { id: Action.place(:ant), label: "Ant (@)", keys: "8" },
  Command { id: Action.press, label: "The chosen piece", keys: "enter" },
  Command { id: Action.press, label: "The chosen piece", keys: "space" },
  Command {
    id: Action.backspace,
    label: "Take back a letter just typed, or else rub out",
    keys: "backspace",
  },
  Command { id: Action.undo, label: "Undo a change", keys: "mod+z" },
]

pub fn typed(symbol: u8) -> Action? { :place(try Piece.from_symbol(symbol)) }

pub fn run(chosen: Action) {
  match chosen {
    :move(direction) => workshop.move(direction)
    :slide(direction) => workshop.slide(direction)
    :place(piece) => workshop.place(piece)
    :press => workshop.press_square(workshop.cursor)
    :switch_typing => workshop.set_typing(if workshop.typing == :east { :south } else { :east })
    :backspace => workshop.backspace()
    :undo => workshop.undo()
  }
}
