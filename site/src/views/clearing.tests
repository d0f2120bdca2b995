// Presses the canvas and looks at it, square by square. It shares no arithmetic with the drawing.
import test_tabs { BrowserTab, TestColor, css, wait }
import ../helpers { open_level }
import ./glyphs

pub const ant_red = TestColor { r: 221, g: 85, b: 32, a: 255 }
pub const leaf_green = TestColor { r: 185, g: 242, b: 124, a: 255 }
pub const warning_red = TestColor { r: 255, g: 122, b: 112, a: 255 }

// The clearing is centered, with a margin of 0.35 squares, and a square is at most 96 pixels wide.
pub data Clearing { tab: BrowserTab, columns: Int, rows: Int, square: F64, left: F64, top: F64 }

pub fn open_clearing(name: Str, columns: Int, rows: Int) -> Clearing {
  tab = open_level(name)
  tab.resize(1600, 1050)
  clearing_in(tab, columns, rows)
}

pub fn clearing_in(tab: BrowserTab, columns: Int, rows: Int) -> Clearing {
  box = tab.bounding_box(css("#board"))
  (across, down) = (F64(columns), F64(rows))
  square = min(96.0, min(box.width / (across + 0.7), box.height / (down + 0.7)))
  (left, top) = ((box.width - square * across) / 2.0, (box.height - square * down) / 2.0)
  Clearing { tab, columns, rows, square, left, top }
}

// Columns and rows count from 1, and a whole number is the middle of a square.
fn Clearing.pixel(self, column: F64, row: F64) -> (F64, F64) {
  (@left + @square * (column - 0.5), @top + @square * (row - 0.5))
}

pub fn Clearing.click(self, column: F64, row: F64) {
  (x, y) = @pixel(column, row)
  @tab.point_at(css("#board"), x, y)
  @tab.pointer_down()
  @tab.pointer_up()
}

pub fn Clearing.tap(self, column: F64, row: F64) {
  (x, y) = @pixel(column, row)
  @tab.finger_down(css("#board"), x, y)
  @tab.finger_up()
}

pub fn wait_for_frame() { wait(260ms) }

// The color in the last frame that was drawn.
pub fn Clearing.drawn_color(self, column: F64, row: F64) -> TestColor {
  (x, y) = @pixel(column, row)
  @tab.color_at(css("#board"), x, y)
}

pub fn Clearing.color(self, column: F64, row: F64) -> TestColor {
  wait_for_frame()
  @drawn_color(column, row)
}

fn distance(color: TestColor, other: (Int, Int, Int)) -> Int {
  (color.r - other.0).abs() + (color.g - other.1).abs() + (color.b - other.2).abs()
}

// Each kind of writing has a size and a place, as shares of a square, and an ink.
pub table Writing | size: F64 | across: F64 | down: F64 | ink: (Int, Int, Int) {
  clod            | 0.48      | 0.0         | -0.03     | (230, 210, 174)
  tinted          | 0.48      | 0.0         | -0.03     | (251, 238, 221)
  tile            | 0.54      | 0.0         | -0.03     | (42, 26, 12)
  picked_tile     | 0.54      | 0.0         | -0.08     | (42, 26, 12)
  underfoot       | 0.25      | 0.36        | 0.36      | (241, 223, 184)
  number          | 0.24      | -0.32       | -0.32     | (42, 26, 12)
}

// The letter or digit that's written on a square in the last frame, or '.' if none can be read.
pub fn Clearing.read(self, writing: Writing, column: F64, row: F64) -> Char {
  chart = if writing == :number { glyphs.digits } else { glyphs.capitals }
  shape = glyphs.trace_shape((x, y) => {
    color = @drawn_color(
      column + writing.across + x * writing.size,
      row + writing.down + y * writing.size,
    )
    distance(color, writing.ink) < 180
  })

  glyphs.recognize(shape, chart) else '.'
}

// Draws a frame, and reads a row from west to east.
pub fn Clearing.read_row(self, writing: Writing, row: Int, from: Int, to: Int) -> Text {
  wait_for_frame()
  var text = ""
  for column in from..=to { text.push_char(@read(writing, F64(column), F64(row))) }
  text
}

// Draws a frame, and reads a column from north to south.
pub fn Clearing.read_column(self, writing: Writing, column: Int, from: Int, to: Int) -> Text {
  wait_for_frame()
  var text = ""
  for row in from..=to { text.push_char(@read(writing, F64(column), F64(row))) }
  text
}

// Draws a frame, and gives a mark for each square, laid out as a level's map is.
fn Clearing.survey(self, mark: fn(F64, F64) -> Str) -> Text {
  wait_for_frame()
  var lines = List<Text>()
  for row in 1..=@rows {
    var marks = List<Text>()
    for column in 1..=@columns { marks.push(mark(F64(column), F64(row))) }
    lines.push(marks.join(" "))
  }

  lines.join("\n")
}

// Each thing has a color that nothing else has. Its mark is a map's, or n for a nest that's shut.
table Thing | mark: Str | color: (Int, Int, Int) {
  ant       | "@"       | (221, 85, 32)
  seed      | "*"       | (255, 240, 184)
  open_nest | "^"       | (255, 233, 163)
  shut_nest | "n"       | (58, 28, 11)
  puddle    | "~"       | (39, 112, 126)
  hole      | "_"       | (6, 4, 3)
  spider    | "#"       | (82, 53, 121)
  toad      | "&"       | (170, 179, 78)
}

// These are at different distances, so that no ripple covers them all.
const near_middle: List<(F64, F64)> = [
  (0.0, 0.0), (0.08, 0.0), (0.0, 0.11), (-0.14, 0.0), (0.0, -0.17),
]

// What's drawn on each square, with a dot for a letter or moss.
pub fn Clearing.things(self) -> Text {
  @survey((column, row) => {
    found = near_middle.filter_map(((x, y)) => {
      color = @drawn_color(column + x, row + y)

      // The browser's blending can leave each part of a color out by one.
      Thing.all.first_where(thing => distance(color, thing.color) <= 3)
    })

    found.first()?.mark else "."
  })
}

// Which squares are purple for a web, with w, or red for a toad that's watching, with t.
pub fn Clearing.tints(self) -> Text {
  @survey((column, row) => {
    color = @drawn_color(column + 0.36, row + 0.38)
    if color.r > color.g + 45 {
      "t"
    } else if color.r > color.g and color.b > color.g + 10 {
      "w"
    } else {
      "."
    }
  })
}
