// Draws the fallen leaves, ferns and toadstools that lie behind everything else.
import browser
import math { tau }
import random { Rng }
import ./camera { Point }
import ./shapes { Pen, almond, at, begin_picture, both_sides, disc, line, turned }

const pixels_per_leaf = 2400.0
const fern_count = 14

// Each has its place, as shares of the window's width and height, and its radius.
const toadstools: List<(F64, F64, F64)> = [
  (0.012, 0.84, 30.0), (0.035, 0.94, 19.0), (0.93, 0.99, 38.0), (0.985, 0.94, 22.0),
]

pub fn draw(pen: Pen, hue: F64) {
  (width, height) = begin_picture(pen)
  var rng = random.new(11)
  pen.fill_style = "hsl({hue} 25% 7%)"
  pen.fill_rect(0, 0, width, height)

  for _ in 0..(width * height / pixels_per_leaf).to_int_clamped(0, 3000) {
    place = Point { x: width * rng.float(), y: height * rng.float() }
    turned(pen, place, tau * rng.float(), () => draw_leaf(pen, hue, edit rng))
  }

  for fern in 0..fern_count {
    angle = tau * (F64(fern) + rng.float()) / F64(fern_count)
    root = Point { x: width * (0.5 + 0.62 * angle.cos()), y: height * (0.5 + 0.66 * angle.sin()) }
    light = 15.0 + 8.0 * rng.float()
    turned(pen, root, angle + tau / 2.0 - rng.float(), () => draw_fern(pen, light))
  }

  for (x, y, radius) in toadstools {
    at(pen, Point { x: width * x, y: height * y }, () => draw_toadstool(pen, radius))
  }
}

fn draw_leaf(pen: Pen, hue: F64, edit rng: Rng) {
  size = 22.0 + 34.0 * rng.float()
  tint = hue + 50.0 * rng.float() - 30.0
  light = 8.0 + 9.0 * rng.float()
  vein = "hsl({tint} 30% {light + 4.0}%)"
  almond(pen, "hsl({tint} 36% {light}%)", size, size * 0.65)
  line(pen, vein, 1.5, [(-size * 1.25, 0.0), (size * 0.8, 0.0)])
  for share in [-0.7, -0.35, 0.0] {
    (x, reach) = (size * share, size * 0.28)
    line(pen, vein, 1.0, [(x + reach, -reach), (x, 0.0), (x + reach, reach)])
  }
}

fn draw_fern(pen: Pen, light: F64) {
  color = "hsl(112 36% {light}%)"
  for pair in 0..20 {
    size = 32.0 - 1.5 * F64(pair)
    step = 7.0 + size * 0.45
    leaflet = Point { x: size * 0.36, y: size * 0.93 }
    line(pen, color, 2.5, [(0.0, 0.0), (step, 0.0)])
    both_sides(pen, _ => turned(pen, leaflet, 1.2, () => almond(pen, color, size, size * 0.33)))
    pen.translate(step, 0)
    pen.rotate(0.045)
  }
}

fn draw_toadstool(pen: Pen, radius: F64) {
  disc(pen, "rgb(0 0 0 / 0.4)", 3.0, 6.0, radius * 1.1)
  disc(pen, "#7c2a1c", 0.0, 0.0, radius)
  disc(pen, "#9c3a24", -radius * 0.1, -radius * 0.12, radius * 0.8)
  for wart in 0..8 {
    (angle, distance) = (F64(wart) * 2.4, radius * 0.29 * F64(wart).sqrt())
    disc(pen, "#d6c4a0", distance * angle.cos(), distance * angle.sin(), radius * 0.1)
  }
}
