// Places and directions on the forest floor. x counts east and y counts south, each from 0.
pub table Direction | dx: Int | dy: Int {
  north             | 0       | -1
  east              | 1       | 0
  south             | 0       | 1
  west              | -1      | 0
}

pub fn Direction.opposite(self) -> Direction {
  match self {
    :north => :south
    :east => :west
    :south => :north
    :west => :east
  }
}

pub data Spot { x: Int, y: Int }

pub fn Spot.toward(self, direction: Direction, squares: Int) -> Spot {
  claim result.x == @x + direction.dx * squares and result.y == @y + direction.dy * squares

  match direction {
    :north => Spot { x: @x, y: @y - squares }
    :east => Spot { x: @x + squares, y: @y }
    :south => Spot { x: @x, y: @y + squares }
    :west => Spot { x: @x - squares, y: @y }
  }
}

// The direction and the distance to another spot in the same row or column.
pub fn Spot.bearing(self, other: Spot) -> (Direction, Int)? {
  claim (result is none) == ((@x == other.x) == (@y == other.y))
  claim if result is some((direction, squares)) {
    squares > 0 and @toward(direction, squares) == other
  }

  if @y == other.y and @x < other.x { return (:east, other.x - @x) }
  if @y == other.y and @x > other.x { return (:west, @x - other.x) }
  if @x == other.x and @y < other.y { return (:south, other.y - @y) }
  if @x == other.x and @y > other.y { return (:north, @y - other.y) }
  none
}
