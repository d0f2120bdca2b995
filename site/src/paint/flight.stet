// The moments after a bite: the jaws snap, the letters burst, and the ant tumbles backward.
// This is only a show. The game has already moved on by the time that it starts.
import browser
import math { pi, tau }
import ../rules/aim { Aim }
import ../rules/game { Game }
import ../rules/grid { Spot }
import ./camera { Point, angle_of, center_of, square_size }
import ./creatures { Pose }
import ./shapes { Pen, at, disc, ink, label, oval, ring, scatter, slab, turned }

// The share of a flight that has passed when the ant touches down. The dust settles in the rest.
pub const touchdown = 0.75

// `progress` runs from 0 to 1.
pub data Flight { before: Game, aim: Aim, landing: Spot, progress: F64 = 0.0 }

pub fn Flight.seconds(self) -> F64 { 0.65 + 0.12 * F64(@aim.reach()) }
pub fn Flight.is_airborne(self) -> Bool { @progress < touchdown }

pub fn Flight.draw(self, pen: Pen, seeds: Int, seconds: F64) {
  for distance in @aim.picks {
    center = center_of(@before.ant.toward(@aim.facing, distance))
    at(pen, center, () => draw_crumbs(pen, distance, min(@progress * 2.0, 1.0)))
  }

  @draw_word(pen)
  if @is_airborne() {
    @draw_count(pen)
    @draw_ant(pen, seeds, seconds)
  } else {
    at(pen, center_of(@landing), () => draw_dust(pen, (@progress - touchdown) / (1.0 - touchdown)))
  }
}

fn ease_out(share: F64) -> F64 { 1.0 - (1.0 - share) * (1.0 - share) }

// How far along its jump the ant is, from 0 to 1.
fn Flight.traveled(self) -> F64 { ease_out(@progress / touchdown) }

fn Flight.draw_ant(self, pen: Pen, seeds: Int, seconds: F64) {
  traveled = @traveled()
  height = (traveled * pi).sin()
  below = center_of(@before.ant).toward(center_of(@landing), traveled)
  oval(pen, "rgb(0 0 0 / 0.35)", below.x, below.y + 12.0, 38.0 - 10.0 * height, 22.0 - 6.0 * height)
  above = Point { x: below.x, y: max(below.y - 60.0 * height, 50.0) }
  turned(pen, above, angle_of(@aim.facing) + tau * traveled, () => {
    pen.scale(1.0 + 0.55 * height, 1.0 + 0.55 * height)
    creatures.draw_ant(pen, Pose { gape: 0.0, flail: 1.0, seeds }, seconds)
  })
}

// Counts off the squares as the ant passes over them.
fn Flight.draw_count(self, pen: Pen) {
  for square in 1..=@aim.reach() {
    if F64(square) > @traveled() * F64(@aim.reach()) { break }
    center = center_of(@before.landing(@aim.facing, square))
    disc(pen, "#ffc94d", center.x - 32.0, center.y - 32.0, 16.0)
    label(pen, ink, "{square}", center.x - 32.0, center.y - 32.0, 24.0)
  }
}

// The bitten letters leap into spelling order, and fade.
fn Flight.draw_word(self, pen: Pen) {
  spacing = 74.0
  word = @aim.word(@before)
  half_width = spacing * F64(word.size) / 2.0
  nearest = center_of(@before.ant.toward(@aim.facing, 1))
  middle = nearest.toward(center_of(@before.ant.toward(@aim.facing, word.size)), 0.5)
  right_edge = F64(@before.ground.width()) * square_size
  left = middle.x.clamp(half_width, right_edge - half_width) - half_width

  pen.global_alpha = min(5.0 * (1.0 - @progress), 1.0)
  for place, distance in @aim.picks {
    from = center_of(@before.ant.toward(@aim.facing, distance))
    to = Point { x: left + spacing * (F64(place) + 0.5), y: middle.y - 40.0 * @progress }
    point = from.toward(to, ease_out(min(@progress * 3.0, 1.0)))
    slab(pen, "#ffc94d", point.x, point.y, 68.0, 68.0, corner: 15.0)
    label(pen, ink, "{Char(word[place])}", point.x, point.y, 46.0)
  }

  pen.global_alpha = 1
}

fn draw_crumbs(pen: Pen, variety: Int, age: F64) {
  for crumb in 0..10 {
    angle = tau * scatter(variety, crumb)
    distance = (45.0 + 65.0 * scatter(crumb, variety)) * ease_out(age)
    disc(pen, "#c99a5b", distance * angle.cos(), distance * angle.sin(), 10.0 * (1.0 - age))
  }
}

fn draw_dust(pen: Pen, age: F64) {
  ring(pen, "rgb(241 223 184 / {0.7 * (1.0 - age)})", 12.0, 40.0 + 45.0 * ease_out(age))
}
