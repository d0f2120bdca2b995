// Draws a draft as the game would show it before the first bite.
import browser
import ../rules/board { Board, Piece }
import ../rules/grid { Direction, Spot }
import ../rules/ground { Ground }
import ./camera { angle_of, center_of, square_size }
import ./scene
import ./shapes { Pen, begin_clearing, begin_picture, ink, line, stroke, turned }
import ./terrain

const cursor_color = "#ffc94d"

// `typing` is the way that a letter moves the cursor.
pub fn draw(pen: Pen, drawn: Board, cursor: Spot, typing: Direction, seconds: F64) {
  floor = drawn.ground()
  begin_clearing(pen, floor)

  ant = drawn.spots_of(:ant).first()
  terrain.draw_ground(pen, floor, seconds)
  scene.draw_danger(pen, floor, true)
  scene.draw_residents(pen, floor, ant else cursor, drawn.spots_of(:seed), true, seconds)
  if ant is some(spot) { scene.draw_standing_ant(pen, floor, spot, :west, 0, seconds) }
  turned(pen, center_of(cursor), angle_of(typing), () => draw_cursor(pen))
}

// A frame with a point on its east side.
fn draw_cursor(pen: Pen) {
  for (color, thickness) in [(ink, 13.0), (cursor_color, 8.0)] {
    pen.begin_path()
    pen.round_rect(-48, -48, 96, 96, [20.0])
    stroke(pen, color, thickness)
    line(pen, color, thickness, [(52.0, -10.0), (62.0, 0.0), (52.0, 10.0)])
  }
}

// Fills a square canvas with one piece, for its button.
pub fn draw_sample(pen: Pen, piece: Piece) {
  (width, _) = begin_picture(pen)
  pen.scale(width / square_size, width / square_size)
  floor = Ground { rows: [[piece.square()]] }
  spot = Spot { x: 0, y: 0 }
  terrain.draw_ground(pen, floor, 0.0)
  scene.draw_residents(pen, floor, spot, if piece == :seed { [spot] } else { [] }, true, 0.0)
  if piece == :ant { scene.draw_standing_ant(pen, floor, spot, :west, 0, 0.0) }
}
