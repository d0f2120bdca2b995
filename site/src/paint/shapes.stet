// The few shapes that every picture is made of.
import browser
import math { tau }
import ../rules/ground { Ground }
import ./camera { Camera, Point }

pub type Pen = CanvasRenderingContext2D

// The dark brown of writing and outlines.
pub const ink = "#2a1a0c"

// Wipes the canvas, and matches it to its size on the screen. The pen then draws in CSS pixels.
pub fn begin_picture(pen: Pen) -> (F64, F64) {
  canvas = pen.canvas
  ratio = min(window.device_pixel_ratio, 3.0)
  (width, height) = (F64(canvas.client_width), F64(canvas.client_height))
  across = (width * ratio).round().to_int_clamped(1, 16_000)
  down = (height * ratio).round().to_int_clamped(1, 16_000)
  if canvas.width != across { canvas.width = across }
  if canvas.height != down { canvas.height = down }
  pen.set_transform(ratio, 0, 0, ratio, 0, 0)
  pen.clear_rect(0, 0, width + 1.0, height + 1.0)
  pen.line_cap = :round
  pen.line_join = :round
  pen.text_align = :center
  (width, height)
}

// Begins a picture of this ground. The pen then draws in units, from the ground's top left corner.
pub fn begin_clearing(pen: Pen, floor: Ground) {
  (width, height) = begin_picture(pen)
  camera = Camera(floor, width, height)
  pen.translate(camera.left, camera.top)
  pen.scale(camera.scale, camera.scale)
}

// Draws with the origin at a point, and then puts the pen back as it was.
pub fn at(pen: Pen, point: Point, draw: fn()) {
  pen.save()
  pen.translate(point.x, point.y)
  draw()
  pen.restore()
}

pub fn turned(pen: Pen, point: Point, angle: F64, draw: fn()) {
  at(pen, point, () => {
    pen.rotate(angle)
    draw()
  })
}

// Draws twice, the second time mirrored across the x axis. `draw` is given 1 and then -1.
pub fn both_sides(pen: Pen, draw: fn(F64)) {
  draw(1.0)
  pen.scale(1, -1)
  draw(-1.0)
  pen.scale(1, -1)
}

pub fn oval(pen: Pen, color: Str, x: F64, y: F64, radius_x: F64, radius_y: F64) {
  pen.fill_style = color
  pen.begin_path()
  pen.ellipse(x, y, radius_x, radius_y, 0, 0, tau)
  pen.fill()
}

pub fn disc(pen: Pen, color: Str, x: F64, y: F64, radius: F64) {
  oval(pen, color, x, y, radius, radius)
}

pub fn ring(pen: Pen, color: Str, thickness: F64, radius: F64) {
  pen.begin_path()
  pen.arc(0, 0, radius, 0, tau)
  stroke(pen, color, thickness)
}

// A rounded rectangle, centered on x and y.
pub fn slab(pen: Pen, color: Str, x: F64, y: F64, width: F64, height: F64, corner: F64 = 20.0) {
  pen.fill_style = color
  pen.begin_path()
  pen.round_rect(x - width / 2.0, y - height / 2.0, width, height, [corner])
  pen.fill()
}

pub fn line(pen: Pen, color: Str, thickness: F64, points: [(F64, F64)]) {
  pen.begin_path()
  for (x, y) in points { pen.line_to(x, y) }
  stroke(pen, color, thickness)
}

pub fn stroke(pen: Pen, color: Str, thickness: F64) {
  pen.stroke_style = color
  pen.line_width = thickness
  pen.stroke()
}

// A leaf or a seed, pointed at both ends, which lies along the x axis.
pub fn almond(pen: Pen, color: Str, half_length: F64, bulge: F64) {
  pen.fill_style = color
  pen.begin_path()
  pen.move_to(-half_length, 0)
  pen.bezier_curve_to(-half_length * 0.8, -bulge, half_length * 0.3, -bulge, half_length, 0)
  pen.bezier_curve_to(half_length * 0.3, bulge, -half_length * 0.8, bulge, -half_length, 0)
  pen.fill()
}

// A soft light, whose color is given as "red green blue".
pub fn glow(pen: Pen, color: Str, strength: F64, radius: F64) {
  light = pen.create_radial_gradient(0, 0, 0, 0, 0, radius)
  light.add_color_stop(0, "rgb({color} / {strength})")
  light.add_color_stop(1, "rgb({color} / 0)")
  pen.fill_style = light
  pen.fill_rect(-radius, -radius, 2.0 * radius, 2.0 * radius)
}

// Capitals or digits, centered on x and y.
pub fn label(pen: Pen, color: Str, text: Str, x: F64, y: F64, size: F64) {
  pen.font = "bold {size}px Rockwell, Charter, Cambria, 'DejaVu Serif', serif"
  pen.fill_style = color
  pen.fill_text(text, x, y + size * 0.35)
}

// A number from 0 to 1 that looks random, but is the same in every frame.
pub fn scatter(a: Int, b: Int) -> F64 {
  wave = (F64(a) * 127.1 + F64(b) * 311.7 + 1.0).sin() * 43758.5453
  wave - wave.floor()
}
