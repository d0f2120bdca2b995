// Fits the clearing into the canvas. The drawing and the pointer both go by this, so they agree.
import ../rules/grid { Direction, Spot }
import ../rules/ground { Ground }

// Everything is drawn in units of a hundredth of a square.
pub const square_size = 100.0

const margin = 35.0
const largest_scale = 0.96

pub data Point { x: F64, y: F64 }

pub fn center_of(spot: Spot) -> Point {
  Point { x: (F64(spot.x) + 0.5) * square_size, y: (F64(spot.y) + 0.5) * square_size }
}

pub fn angle_of(direction: Direction) -> F64 { F64(direction.dy).atan2(F64(direction.dx)) }

pub fn Point.toward(self, other: Point, share: F64) -> Point {
  Point { x: @x + (other.x - @x) * share, y: @y + (other.y - @y) * share }
}

// The scale is in pixels per unit, and the clearing's top left corner is at `left` and `top`.
pub data Camera { scale: F64, left: F64, top: F64 }

pub fn Camera.new(floor: Ground, width: F64, height: F64) -> Camera {
  across = F64(floor.width()) * square_size
  down = F64(floor.height()) * square_size
  fitted = min(width / (across + 2.0 * margin), height / (down + 2.0 * margin))
  scale = min(fitted, largest_scale)
  Camera { scale, left: (width - across * scale) / 2.0, top: (height - down * scale) / 2.0 }
}

// The spot under a pixel, which may be outside the clearing.
pub fn Camera.spot_at(self, x: F64, y: F64) -> Spot? {
  pixels = @scale * square_size
  Spot {
    x: try ((x - @left) / pixels).floor().to_int(),
    y: try ((y - @top) / pixels).floor().to_int(),
  }
}

test "a pixel belongs to the square that's drawn there" {
  // Two squares of 50 pixels are centered, so they cover 150 to 250 across and 17.5 to 67.5 down.
  camera = Camera(Ground { rows: [[:moss, :moss]] }, 400.0, 85.0)
  expect camera.spot_at(151.0, 18.0) == Spot { x: 0, y: 0 }
  expect camera.spot_at(249.0, 67.0) == Spot { x: 1, y: 0 }
  expect camera.spot_at(149.0, 17.0) == Spot { x: -1, y: -1 }
}
