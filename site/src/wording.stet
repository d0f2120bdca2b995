// What the page says about the bite that's being spelled, or the level that's being drawn.
import ./rules/aim { Aim }
import ./rules/board { Board, Piece }
import ./rules/game { Game, Hazard }
import ./rules/grid { Spot }
import ./rules/hints { Hint, Shortcut }

table place_of(hazard: Hazard) -> Str {
  :edge   => "outside the clearing"
  :hole   => "in a hole"
  :puddle => "in a puddle"
  :spider => "in a spider's web"
  :toad   => "within a toad's reach"
}

pub fn describe_aim(aim: Aim, game: Game) -> Text {
  preview = aim.preview(game) else return invitation(aim, game)
  (word, length) = (aim.word(game), preview.length)
  match preview.verdict {
    :too_short => "A word needs at least two letters."
    :skips_letters => "Keep going. This bite has to use all of the nearest {length} letters."
    :unlisted => "{word} isn't in the word list."
    :unsafe_landing(hazard) => "A bite of {length} would land you {place_of(hazard)}."
    :ready(_) => "{word} will throw you {length} squares {aim.facing.opposite().name}."
  }
}

fn invitation(aim: Aim, game: Game) -> Text {
  if game.ground.at(game.ant) == :nest and not game.seeds.is_empty() {
    return "This is the nest, but you can't go in without every seed."
  }

  if game.letters_ahead(aim.facing).size < 2 {
    return "There's too little to bite to the {aim.facing.name}. Turn another way."
  }

  "Type or tap the letters ahead to spell a word."
}

pub fn describe_hint(hint: Hint) -> Text {
  match hint {
    :nudge(bite) => "Face {bite.facing.name}, and look for a word of {bite.word.size} letters."
    :answer(bite) => "Face {bite.facing.name}, and bite {bite.word}."
    :withheld(bite) => "{describe_hint(:nudge(bite))} I won't spell this one."
    :go_back(bites) => "There's no way home from here. Undo {bites.with_noun("bite", "bites")}."
    :unsure => "I can't tell, with so many ways to try. No hint is counted."
  }
}

// For someone who can't see the canvas.
pub fn describe_ant(aim: Aim, game: Game) -> Text {
  "The ant is in column {game.ant.x + 1}, row {game.ant.y + 1}, facing {aim.facing.name}."
}

pub fn name_of(piece: Piece) -> Text {
  match piece {
    :letter(letter) => "{Char(letter)}"
    :moss => "Moss"
    :puddle => "Puddle"
    :hole => "Hole"
    :spider => "Spider"
    :toad => "Toad"
    :seed => "Seed"
    :nest => "Nest"
    :ant => "Ant"
  }
}

pub fn describe_square(drawn: Board, spot: Spot) -> Text {
  piece = drawn.at(spot) else panic("the cursor is off the board")
  "Column {spot.x + 1}, row {spot.y + 1}: {name_of(piece)}"
}

pub fn describe_needs(drawn: Board) -> Text {
  needs: List<(Piece, Text)> = [(:ant, "an ant"), (:nest, "a nest")]
  missing = needs.filter(((piece, _)) => not drawn.has(piece)).map(((_, name)) => name)
  "It needs {missing.join(" and ")}."
}

pub fn describe_par(par: Int, shortcut: Shortcut) -> Text {
  match shortcut {
    :found(bites) => "Par is {par}, but there's a way in {bites.with_noun("bite", "bites")}."
    :impossible => "Par is {par}, and there's no shorter way."
    :unsure => "Par is {par}. I can't tell whether there's a shorter way."
  }
}
