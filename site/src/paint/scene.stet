// Puts a frame together, from the ground up.
import browser
import math { tau }
import ../rules/aim { Aim }
import ../rules/game { Game, hazard_on }
import ../rules/grid { Direction, Spot }
import ../rules/ground { Ground }
import ./camera { Point, angle_of, center_of }
import ./creatures { Pose }
import ./flight { Flight }
import ./marks
import ./shapes { Pen, at, begin_clearing, disc, glow, label, slab, turned }
import ./terrain

// `seed_count` is how many seeds the level began with.
pub data Scene { game: Game, aim: Aim, flight: Flight?, seed_count: Int }

pub fn Scene.draw(self, pen: Pen, seconds: F64) {
  begin_clearing(pen, @game.ground)

  // The holes open at once, but the seeds and the toads stay as they were until the ant is down.
  is_airborne = @flight?.is_airborne() else false
  seen = if @flight is some(jump) and is_airborne { jump.before } else { @game }
  carried = @seed_count - seen.seeds.size

  terrain.draw_ground(pen, @game.ground, seconds)
  draw_danger(pen, @game.ground, seen.are_toads_awake())
  draw_residents(pen, seen.ground, seen.ant, seen.seeds, seen.are_toads_awake(), seconds)
  if seen.is_won() {
    at(pen, center_of(seen.ant), () => draw_welcome(pen, seconds))
  }

  if @flight is none and not seen.is_won() { marks.draw_aim(pen, seen, @aim, seconds) }
  if not is_airborne {
    draw_standing_ant(pen, seen.ground, seen.ant, @aim.facing, carried, seconds)
  }

  if @flight is some(jump) { jump.draw(pen, carried, seconds) }
}

// The colony comes out, and marches backward around the nest.
fn draw_welcome(pen: Pen, seconds: F64) {
  for sister in 0..8 {
    angle = tau * F64(sister) / 8.0 + seconds * 0.8
    turned(pen, Point { x: 68.0 * angle.cos(), y: 68.0 * angle.sin() }, angle - tau / 4.0, () => {
      pen.scale(0.4, 0.4)
      creatures.draw_ant(pen, Pose { flail: 0.7 }, seconds * 0.5)
    })
  }
}

pub fn draw_standing_ant(
  pen: Pen,
  floor: Ground,
  ant: Spot,
  facing: Direction,
  seeds: Int,
  seconds: F64,
) {
  center = center_of(ant)
  underfoot = floor.letter_at(ant)
  if underfoot is not none { slab(pen, "#3d2c1c", center.x, center.y, 93.0, 93.0) }
  turned(pen, center, angle_of(facing), () => {
    glow(pen, "255 236 170", 0.6, 85.0)
    creatures.draw_ant(pen, Pose { seeds }, seconds)
  })

  // The letter that the ant hides may be part of its next word but one, so it's shown in a corner.
  if underfoot is some(letter) {
    disc(pen, "#1c120a", center.x + 36.0, center.y + 36.0, 18.0)
    label(pen, "#f1dfb8", "{Char(letter)}", center.x + 36.0, center.y + 36.0, 25.0)
  }
}

// Tints the squares where a predator would catch the next landing, and keeps their letters bright.
pub fn draw_danger(pen: Pen, floor: Ground, are_toads_awake: Bool) {
  for spot in floor.spots() {
    if floor.at(spot) is some(:hole | :puddle) { continue }
    color = match hazard_on(floor, spot, are_toads_awake) {
      some(:spider) => "rgb(120 70 200 / 0.3)"
      some(:toad) => "rgb(240 50 70 / 0.36)"
      none if floor.is_in_tongue_reach(spot) => "rgb(170 210 255 / 0.16)"
      else => continue
    }

    center = center_of(spot)
    slab(pen, color, center.x, center.y, 96.0, 96.0)
    if floor.letter_at(spot) is some(letter) {
      label(pen, "#fbeedd", "{Char(letter)}", center.x, center.y - 3.0, 48.0)
    }
  }
}

pub fn draw_residents(
  pen: Pen,
  floor: Ground,
  ant: Spot,
  seeds: [Spot],
  are_toads_awake: Bool,
  seconds: F64,
) {
  for spot in floor.spots() {
    center = center_of(spot)
    toward_ant = F64(ant.y - spot.y).atan2(F64(ant.x - spot.x))
    match floor.at(spot) {
      some(:nest) => at(pen, center, () => terrain.draw_nest(pen, seeds.is_empty(), seconds))
      some(:spider) => {
        at(pen, center, () => creatures.draw_web(pen))
        turned(pen, center, toward_ant, () => creatures.draw_spider(pen, seconds))
      }
      some(:toad) => {
        turned(pen, center, toward_ant, () => creatures.draw_toad(pen, are_toads_awake, seconds))
        if not are_toads_awake { at(pen, center, () => creatures.draw_snores(pen, seconds)) }
      }
      else => {}
    }
  }

  for seed in seeds {
    at(pen, center_of(seed), () => terrain.draw_seed(pen, seconds))
  }
}
