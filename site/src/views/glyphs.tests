// Reads a capital or a digit from its pixels, by finding the drawing below that it's most like.
// They're of DejaVu Serif Bold, so a machine with a font that the page prefers needs new ones.

// A drawing's cells are each a tenth of the font's size.
const columns = 10
const rows = 8

// How much of each cell is inked, from 0 to 1.
pub type Shape = List<F64>
pub data Glyph { symbol: Char, shape: Shape }

// `is_inked` is asked about points around the glyph's middle, in shares of the font's size.
pub fn trace_shape(is_inked: fn(F64, F64) -> Bool) -> Shape {
  var shape = List.filled(columns * rows, 0.0)
  for y in 0..2 * rows {
    for x in 0..2 * columns {
      if is_inked((F64(x - columns) + 0.5) / 20.0, (F64(y - rows) + 0.5) / 20.0) {
        shape[y / 2 * columns + x / 2] += 0.25
      }
    }
  }

  shape
}

// Returns none unless the shape is much more like its best match than like a blank.
pub fn recognize(shape: Shape, glyphs: [Glyph]) -> Char? {
  best = try glyphs.min_by(glyph => difference(shape, glyph.shape))
  blank = List.filled(shape.size, 0.0)
  if difference(shape, best.shape) < difference(blank, best.shape) / 5.0 {
    best.symbol
  } else {
    none
  }
}

fn difference(a: Shape, b: Shape) -> F64 {
  var total = 0.0
  for i, share in a { total += (share - b[i]) * (share - b[i]) }
  total
}

table ink_of(mark: u8) -> F64 {
  '#'  => 1.0
  '+'  => 0.5
  else => 0.0
}

// Each line of symbols is followed by their drawings, side by side.
fn parse(chart: Str) -> List<Glyph> {
  var glyphs = List<Glyph>()
  for lines in chart.lines().chunks(rows + 1) {
    for i, symbol in lines[0].words().list() {
      marks = lines[1..].map(line => line.words().list()[i]).join("")
      glyphs.push(Glyph { symbol: Char(symbol[0]), shape: marks.bytes.map(ink_of) })
    }
  }

  glyphs
}

pub const digits = parse(digit_chart)
pub const capitals = parse(capital_chart)

const digit_chart = """
  1           2           3           4           5           6
  ....+#....  ...++#+...  ...++#+...  .....#+...  ..+####...  ....+++...
  ..++##....  ..+..+#+..  ..++.+#+..  ....##+...  ..+++++...  ..+#+.++..
  ....##....  .....+#+..  .....+#+..  ...++#+...  ..++++....  ..+#.+....
  ....##....  .....+#...  ....##+...  ..++.#+...  ..++.##...  ..+#++#+..
  ....##....  ....+#....  .....+#+..  ..#++#++..  .....+#+..  ..+#..##..
  ....##....  ...#+..+..  .....+##..  ..+++##+..  ..+..+#+..  ..+#..##..
  ....##....  ..+####+..  ..++.+#+..  .....#+...  ..++.##+..  ..+#++#+..
  ...+++++..  ..++++++..  ..+++++...  ....++++..  ...+++....  ....+++...
  """

const capital_chart = """
  A           B           C           D           E           F           G
  ....++....  .+##++++..  ...+++++..  .+##+++...  ..+#+++++.  ..+##++++.  ...+++++..
  ....##....  ..##..##..  ..+#+..#+.  ..##..##+.  ..+#+..++.  ...##..++.  ..##+.+#+.
  ...++#+...  ..##..##..  .+#+...++.  ..##..+##.  ..+#+.+...  ...##.++..  .+#+...++.
  ...#.##...  ..#####+..  .+#+......  ..##..+##.  ..+####...  ...####+..  .##+......
  ..++++#+..  ..##..##+.  .+#+......  ..##..+##.  ..+#+.+...  ...##.++..  .##+..##+.
  ..++++##..  ..##..+#+.  ..##...++.  ..##..+#+.  ..+#+..++.  ...##.....  .+#+..+#+.
  ..+...##+.  ..##.+##+.  ..+#+.+#..  ..##.+##..  ..+#+..++.  ...##.....  ..+#+.+#+.
  .++..++++.  .++++++...  ....+++...  .+++++....  ..+++++++.  ..++++....  ...++++...
  H           I           J           K           L           M           N
  .+#++++#+.  ...+##+...  ...+##+...  .+##+.+#+.  ..+##+....  +##....##+  .+#+..+++.
  .+#+..+#+.  ....##....  ....##....  ..##..++..  ...##.....  .##+..+##.  .+##+..++.
  .+#+..+#+.  ....##....  ....##....  ..##.+....  ...##.....  .+##..++#.  .+###+.++.
  .+######+.  ....##....  ....##....  ..###+....  ...##.....  .++#++.+#.  .+++##.++.
  .+#+..+#+.  ....##....  ....##....  ..##+#+...  ...##.....  .+.###.+#.  .++.+##++.
  .+#+..+#+.  ....##....  ....##....  ..##.+##..  ...##...+.  .+.+#+.+#.  .++..+##+.
  .+#+..+#+.  ....##....  ....##....  ..##..###.  ...##..++.  .+.++..+#.  .++...##+.
  .++++++++.  ...++++...  ....##....  .++++..+++  ..+++++++.  +++...++++  .+++..+++.
  O           P           Q           R           S           T
  ...++++...  ..+#++++..  ...++++...  .++#+++...  ...++++...  .+++##+++.
  ..##..##+.  ..+#+.##+.  ..##..##+.  ..+#..##..  ..++..++..  .+..##..#.
  .+#+..+##.  ..+#+.+#+.  .+#+..+##.  ..+#..##..  ..##......  ....##....
  .##....##.  ..+#++##+.  .##....##.  ..+#++#+..  ..+###+...  ....##....
  .##...+##.  ..+##++...  .##...+##.  ..+#.##+..  ...++###..  ....##....
  .+#+..+#+.  ..+#+.....  .+#+..+#+.  ..+#..##..  ..+...+#..  ....##....
  ..##..##..  ..+#+.....  ..##..##..  ..+#..##+.  ..#+..#+..  ....##....
  ...++++...  ..++++....  ...++#+...  .++++.+++.  ...++++...  ...++++...
  U           V           W           X           Y           Z
  .+##+.+++.  .+##+..++.  ##+..#+..+  .+##+.+++.  .+##+.+++.  ..++++##+.
  ..##...++.  ..##...++.  ##+.+##..#  ..##+.#+..  ..+#+.++..  ..+..+##..
  ..##...++.  ..+#+..#..  +#+.+##..+  ...##++...  ...##.#...  .....##...
  ..##...++.  ...##.++..  .#+.++#++.  ...+##....  ...+##+...  ....##+...
  ..##...++.  ...+#++...  .##+++#++.  ....##+...  ....##....  ...+#+....
  ..##...+..  ...+##+...  .+##..##+.  ...+.+#+..  ....##....  ..+##...+.
  ..+#++++..  ....##....  ..#+..+#+.  ..++.+##..  ....##....  ..##...++.
  ...++++...  ....++....  ..++..++..  .+++.++++.  ...++++...  ..+++++++.
  """
