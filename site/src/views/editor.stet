// The screen on which a level is drawn.
import browser
import icons { Icon }
import ../paint/shapes { Pen }
import ../paint/sketch
import ../play
import ../rules/board { Piece }
import ../rules/grid { Direction }
import ../wording
import ../workshop
import ./canvas { keep_painted, paint_each_frame, spot_under }
import ./panel { SaveWarning }
import ./share { ShareButton }
import ./sizes { Sizes }

const pieces: List<Piece> = [:moss, :puddle, :hole, :spider, :toad, :seed, :nest, :ant]

const ways: List<(Direction, Text)> = [
  (:west, "left"), (:north, "up"), (:south, "down"), (:east, "right"),
]

pub view Editor() {
  <DraftCanvas/>
  <div class="panel editor">
    <section class="heading">
      <h2>"Make a level"</h2>
      <p class="tip">
        "Choose a piece and press a square, or move with the arrow keys and type. "
        "The keys 1 to 8 put down moss, a puddle and so on. Try it, and get home, to have a link."
      </p>
    </section>
    <Brushes/>
    <Keypad/>
    <Trial/>
    <Slides/>
    <SaveWarning/>
    <DrawingTools/>
    <Sizes/>
  </div>
}

view DraftCanvas() {
  fn paint(pen: Pen, seconds: F64) {
    sketch.draw(pen, workshop.drawn, workshop.cursor, workshop.typing, seconds)
  }

  <div
    class="stage"
    role="presentation"
    on.click={
      if spot_under(event, workshop.drawn.ground()) is some(spot) { workshop.press_square(spot) }
    }
  >
    <canvas
      id="board"
      role="application"
      tabindex="0"
      autofocus
      aria-label="Your draft"
      on.mount={await paint_each_frame(element, paint)}
    ></canvas>
  </div>
}

view Brushes() {
  <div class="brushes" role="group" aria-label="Pieces">
    <Brush piece={none} label="Letter"/>
    for piece in pieces key piece { <Brush piece={piece} label={wording.name_of(piece)}/> }
  </div>
}

view Brush(piece: Piece?, label: Str) {
  <button class="plain" aria-pressed={workshop.brush == piece} on.click={workshop.set_brush(piece)}>
    <canvas
      aria-hidden="true"
      on.mount={
        await keep_painted(element, pen => sketch.draw_sample(pen, piece else :letter('A')))
      }
    ></canvas>
    {label}
  </button>
}

// Tab skips the letters, since whoever has a keyboard can type them.
view Keypad() {
  <div class="keypad" role="group" aria-label="Letters">
    for letter in u8('A')..=u8('Z') {
      <button class="plain letter" tabindex="-1" on.click={workshop.place(:letter(letter))}>
        "{Char(letter)}"
      </button>
    }
    for (direction, label) in [(Direction.east, "Across"), (:south, "Down")] key direction {
      <button
        class="plain way"
        aria-pressed={workshop.typing == direction}
        on.click={workshop.set_typing(direction)}
      >
        {label}
      </button>
    }
  </div>
}

view Trial() {
  <div class="trial">
    <p role="status" class.stuck={workshop.trouble is not none}>
      match workshop.trouble {
        some(:incomplete) => "{wording.describe_needs(workshop.drawn)}"
        some(:spoiled) => "Your way home fails. Slide back, or Try it."
        none => "{wording.describe_square(workshop.drawn, workshop.cursor)}"
      }
    </p>
    if workshop.par is some(par) { <ShareButton par={par}/> }
    <button class="primary big" on.click={workshop.try_it()}>"Try it"</button>
  </div>
}

view Slides() {
  <div class="slides" role="group" aria-label="Slide the whole drawing">
    <span class="eyebrow">"Slide"</span>
    for (direction, way) in ways key direction {
      <button
        class="icon face-{direction.name}"
        aria-label="Slide {way}"
        on.click={workshop.slide(direction)}
      >
        <Icon name={icons.arrow_up}/>
      </button>
    }
  </div>
}

view DrawingTools() {
  <div class="tools">
    <button class="ghost" disabled={not workshop.can_undo} on.click={workshop.undo()}>
      <Icon name={icons.undo_2}/>"Undo"
    </button>
    <button class="ghost" on.click={workshop.fill()}><Icon name={icons.dices}/>"Fill"</button>
    <button class="ghost" on.click={workshop.clear()}><Icon name={icons.eraser}/>"Clear"</button>
  </div>
}
