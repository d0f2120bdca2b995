// Draws the forest floor. The functions for one square draw it around the origin.
import browser
import math { tau }
import ../rules/grid { Direction, Spot }
import ../rules/ground { Ground }
import ./camera { center_of, square_size }
import ./shapes { Pen, almond, at, disc, glow, label, line, oval, ring, scatter, slab }

pub fn draw_ground(pen: Pen, floor: Ground, seconds: F64) {
  draw_bed(pen, floor)
  draw_puddles(pen, floor, seconds)
  for spot in floor.spots() {
    variety = spot.x * 31 + spot.y
    at(pen, center_of(spot), () => match floor.at(spot) {
      some(:letter(letter)) => draw_clod(pen, letter, variety)
      some(:moss | :nest | :toad) => draw_moss(pen, variety)
      some(:hole) => draw_hole(pen, variety)
      some(:puddle | :spider) | none => {}
    })
  }
}

fn draw_bed(pen: Pen, floor: Ground) {
  width = F64(floor.width()) * square_size
  height = F64(floor.height()) * square_size
  (x, y) = (width / 2.0, height / 2.0)
  slab(pen, "rgb(0 0 0 / 0.35)", x, y + 6.0, width + 58.0, height + 58.0, corner: 48.0)
  slab(pen, "#4b3823", x, y, width + 44.0, height + 44.0, corner: 42.0)
  slab(pen, "#2f2217", x, y, width + 30.0, height + 30.0, corner: 35.0)
}

// A letter that's out of the jaws' reach.
fn draw_clod(pen: Pen, letter: u8, variety: Int) {
  hue = 24.0 + 12.0 * scatter(variety, 1)
  light = 26.0 + 6.0 * scatter(variety, 2)
  pen.rotate((scatter(variety, 3) - 0.5) * 0.07)
  slab(pen, "hsl({hue} 36% {light - 10.0}%)", 0.0, 3.0, 90.0, 86.0)
  slab(pen, "hsl({hue} 32% {light}%)", 0.0, -3.0, 90.0, 84.0)
  disc(pen, "rgb(0 0 0 / 0.14)", -31.0, 50.0 * scatter(variety, 4) - 28.0, 3.0)
  disc(pen, "rgb(255 230 190 / 0.12)", 32.0, 50.0 * scatter(variety, 5) - 28.0, 2.5)
  label(pen, "#e6d2ae", "{Char(letter)}", 0.0, -3.0, 48.0)
}

fn draw_moss(pen: Pen, variety: Int) {
  slab(pen, "#26381b", 0.0, 3.0, 92.0, 88.0, corner: 28.0)
  slab(pen, "hsl({88.0 + 14.0 * scatter(variety, 0)} 36% 27%)", 0.0, -2.0, 92.0, 86.0, corner: 28.0)
  for tuft in 1..=5 {
    x = 56.0 * scatter(variety, tuft) - 28.0
    y = F64(tuft) * 12.0 - 34.0
    color = "hsl(86 40% {32.0 + 12.0 * scatter(tuft, variety)}%)"
    line(pen, color, 2.5, [(x - 6.0, y - 6.0), (x, y), (x, y - 9.0), (x, y), (x + 6.0, y - 6.0)])
  }
}

fn draw_hole(pen: Pen, variety: Int) {
  disc(pen, "#523a22", 0.0, 2.0, 43.0)
  for tooth in 0..9 {
    angle = tau * (F64(tooth) + scatter(variety, 0)) / 9.0
    disc(
      pen,
      "#170f09",
      27.0 * angle.cos(),
      27.0 * angle.sin(),
      11.0 + 4.0 * scatter(variety, tooth),
    )
  }

  disc(pen, "#060403", 0.0, -1.0, 29.0)
}

// The water is laid down in layers, each narrower than the last, so that neighbors run together.
fn draw_puddles(pen: Pen, floor: Ground, seconds: F64) {
  puddles = floor.spots().filter(spot => floor.at(spot) == :puddle)
  for (color, size) in [("#16302f", 98.0), ("#4b9aa0", 88.0), ("#27707e", 80.0)] {
    for spot in puddles {
      at(pen, center_of(spot), () => draw_water(pen, floor, spot, color, size))
    }
  }

  for spot in puddles {
    at(pen, center_of(spot), () => draw_ripple(pen, seconds * 0.25 + scatter(spot.x, spot.y)))
  }
}

fn draw_water(pen: Pen, floor: Ground, spot: Spot, color: Str, size: F64) {
  east = spot.toward(:east, 1)
  runs_east = floor.at(east) == :puddle
  runs_south = floor.at(spot.toward(:south, 1)) == :puddle
  slab(pen, color, 0.0, 0.0, size, size, corner: size * 0.42)
  if runs_east { pen.fill_rect(0, -size / 2.0, square_size, size) }
  if runs_south { pen.fill_rect(-size / 2.0, 0, size, square_size) }
  if runs_east and runs_south and floor.at(east.toward(:south, 1)) == :puddle {
    pen.fill_rect(0, 0, square_size, square_size)
  }
}

fn draw_ripple(pen: Pen, cycles: F64) {
  age = cycles - cycles.floor()
  color = "rgb(200 240 240 / {1.4 * age * (1.0 - age)})"
  ring(pen, color, 2.0, 6.0 + 26.0 * age)
  ring(pen, color, 1.5, 16.0 * age)
}

// The nest lights up once the ant has every seed.
pub fn draw_nest(pen: Pen, is_open: Bool, seconds: F64) {
  if is_open {
    glow(pen, "255 205 100", 0.75 + 0.2 * (seconds * 2.5).sin(), 85.0)
  }

  disc(pen, "#6f3f1e", 0.0, 3.0, 43.0)
  disc(pen, "#b9743a", 0.0, 0.0, 41.0)
  disc(pen, "#dc9c55", 0.0, -3.0, 30.0)
  for grain in 0..14 {
    angle = tau * F64(grain) / 14.0
    distance = 23.0 + 14.0 * scatter(grain, 7)
    disc(pen, "#f3cd8f", distance * angle.cos(), distance * angle.sin() - 2.0, 2.2)
  }

  oval(pen, "#3a1c0b", 0.0, -2.0, 17.0, 15.0)
  if is_open { oval(pen, "#ffe9a3", 0.0, 0.0, 12.0, 10.0) }
  line(pen, "#3a1c0b", 4.0, [(20.0, -14.0), (20.0, -56.0)])
  pen.translate(38, -50)
  pen.rotate(0.08 * (seconds * 3.0).sin())
  almond(pen, "#a5dc5c", 19.0, 15.0)
  line(pen, "#55852c", 2.0, [(-18.0, 0.0), (12.0, 0.0)])
}

pub fn draw_seed(pen: Pen, seconds: F64) {
  glow(pen, "255 226 130", 0.55 + 0.15 * (seconds * 3.0).sin(), 58.0)
  pen.rotate(-0.9 + 0.12 * (seconds * 2.0).sin())
  almond(pen, "#5a3708", 35.0, 29.0)
  almond(pen, "#ffd45e", 30.0, 24.0)
  almond(pen, "#d99420", 28.0, 13.0)
  almond(pen, "#fff0b8", 27.0, 5.0)
}
