// Draws the player's aim on the ground: the letters in reach, and where a bite would land.
import browser
import ../rules/aim { Aim, Preview }
import ../rules/game { Game }
import ../rules/grid { Spot }
import ../rules/ground { Ground }
import ../rules/words
import ./camera { Point, center_of, square_size }
import ./shapes { Pen, at, disc, glow, ink, label, line, ring, slab }

const safe_color = "#b9f27c"
const unsafe_color = "#ff7a70"
const pending_color = "#fff1d0"

pub fn draw_aim(pen: Pen, game: Game, aim: Aim, seconds: F64) {
  letters = game.letters_ahead(aim.facing)
  preview = aim.preview(game)
  for i, letter in letters {
    center = center_of(game.ant.toward(aim.facing, i + 1))
    at(pen, center, () => draw_letter(pen, letter, aim.picks.has(i + 1), i < aim.reach()))
  }

  if preview is some(shown) and shown.verdict != :too_short {
    draw_preview(pen, game, shown, seconds)
  }

  for length in words.shortest..=letters.size {
    draw_option(pen, game, game.landing(aim.facing, length), length)
  }
}

fn draw_letter(pen: Pen, letter: u8, is_picked: Bool, is_in_bite: Bool) {
  lift = if is_picked { -8.0 } else { -3.0 }
  if is_in_bite { slab(pen, "#ff9d2e", 0.0, 0.0, 102.0, 102.0, corner: 25.0) }
  slab(pen, if is_picked { "#a4600f" } else { "#a08455" }, 0.0, 3.0, 93.0, 88.0)
  slab(pen, if is_picked { "#ffc94d" } else { "#f1dfb8" }, 0.0, lift, 93.0, 86.0)
  label(pen, ink, "{Char(letter)}", 0.0, lift, 54.0)
}

// A numbered ring, which shows where a bite of that length would land.
fn draw_option(pen: Pen, game: Game, landing: Spot, length: Int) {
  hazard = game.hazard_at(landing)
  if hazard == :edge { return }
  color = if hazard is none { safe_color } else { unsafe_color }
  at(pen, center_of(landing), () => {
    pen.set_line_dash(if hazard is none { [1.0, 0.0] } else { [2.0, 9.0] })
    ring(pen, color, 3.0, 42.0)
    disc(pen, color, -32.0, -32.0, 16.0)
    label(pen, ink, "{length}", -32.0, -32.0, 24.0)
  })
}

fn draw_preview(pen: Pen, game: Game, preview: Preview, seconds: F64) {
  color = match preview.verdict {
    :ready(_) => safe_color
    :unsafe_landing(_) => unsafe_color
    :too_short | :skips_letters | :unlisted => pending_color
  }

  start = center_of(game.ant)
  end = within_sight(game.ground, center_of(preview.landing))
  draw_path(pen, start, end, color, seconds)
  at(pen, end, () => {
    if preview.verdict is :ready(_) {
      glow(pen, "185 242 124", 0.5 + 0.15 * (seconds * 5.0).sin(), 85.0)
    }

    ring(pen, ink, 13.0, 42.0)
    ring(pen, color, 9.0, 42.0)
    if preview.verdict is :unsafe_landing(_) {
      line(pen, color, 9.0, [(-18.0, -18.0), (18.0, 18.0)])
      line(pen, color, 9.0, [(-18.0, 18.0), (18.0, -18.0)])
    }
  })
}

// A landing outside the clearing is marked on its rim, since the canvas may end there.
fn within_sight(floor: Ground, point: Point) -> Point {
  Point {
    x: point.x.clamp(0.0, F64(floor.width()) * square_size),
    y: point.y.clamp(0.0, F64(floor.height()) * square_size),
  }
}

// The dots bow out to one side, so that they read as a jump and leave the letters clear.
fn draw_path(pen: Pen, start: Point, end: Point, color: Str, seconds: F64) {
  (bow_x, bow_y) = if start.y == end.y { (0.0, -1.0) } else { (1.0, 0.0) }
  middle = start.toward(end, 0.5)
  pen.save()
  pen.set_line_dash([0.1, 18.0])
  pen.line_dash_offset = -seconds * 40.0
  pen.begin_path()
  pen.move_to(start.x + 30.0 * bow_x, start.y + 30.0 * bow_y)
  pen.quadratic_curve_to(
    middle.x + 115.0 * bow_x,
    middle.y + 115.0 * bow_y,
    end.x + 42.0 * bow_x,
    end.y + 42.0 * bow_y,
  )
  shapes.stroke(pen, ink, 12.0)
  shapes.stroke(pen, color, 8.0)
  pen.restore()
}
