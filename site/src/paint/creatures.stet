// Draws the ant and its predators from above. Each is drawn around the origin, facing east.
import browser
import math { tau }
import ./shapes { Pen, almond, both_sides, disc, label, line, oval, stroke }

// `gape` is 1 with the jaws cocked wide, and 0 with them shut. `flail` is 1 in the air.
pub data Pose { gape: F64 = 1.0, flail: F64 = 0.0, seeds: Int = 0 }

const outline = "#220b04"

// For each leg on one side: the x of its hip, its knee and its foot, and then the y of its foot.
const ant_legs: List<(F64, F64, F64, F64)> = [
  (4.0, 12.0, 17.0, 34.0), (-2.0, -5.0, -14.0, 39.0), (-8.0, -22.0, -42.0, 35.0),
]

pub fn draw_ant(pen: Pen, pose: Pose, seconds: F64) {
  both_sides(pen, side => {
    for i, (hip, knee, foot, spread) in ant_legs {
      kick = pose.flail * 9.0 * (seconds * 38.0 + F64(i) * 2.0 + side).sin()
      limb(pen, "#e8803c", 3.0, [(hip, 4.0), (knee, 21.0), (foot + kick, spread)])
    }

    twitch = 3.0 * (seconds * 3.1 + side).sin()
    limb(pen, "#f2a25e", 1.8, [(28.0, 4.0), (43.0, 9.0), (53.0 + twitch / 2.0, 19.0 - twitch)])
    draw_jaw(pen, pose.gape)
  })

  segment(pen, -31.0, 20.0, 15.0)
  for x in [-37.0, -28.0] {
    line(pen, "#8f2c10", 2.0, [(x, -12.0), (x - 3.0, 0.0), (x, 12.0)])
  }

  segment(pen, -3.0, 13.0, 7.5)
  segment(pen, 20.0, 14.0, 12.5)
  both_sides(pen, _ => {
    disc(pen, "#fff6e0", 23.0, 7.5, 5.0)
    disc(pen, outline, 24.5, 7.5, 3.0)
  })

  for seed in 0..pose.seeds {
    draw_load(pen, F64(seed) * min(10.0, 40.0 / F64(pose.seeds)))
  }
}

fn limb(pen: Pen, color: Str, thickness: F64, joints: [(F64, F64)]) {
  line(pen, outline, thickness + 3.5, joints)
  line(pen, color, thickness, joints)
}

fn segment(pen: Pen, x: F64, length: F64, width: F64) {
  oval(pen, outline, x, 0.0, length + 2.5, width + 2.5)
  oval(pen, "#dd5520", x, 0.0, length, width)
  oval(pen, "#ff9a58", x + 1.0, -width * 0.35, length * 0.55, width * 0.3)
}

fn draw_jaw(pen: Pen, gape: F64) {
  pen.save()
  pen.translate(34, 4)
  pen.rotate(gape * 1.4)
  limb(pen, "#ffdf9e", 4.5, [(0.0, 0.0), (22.0, 2.0), (29.0, 0.0), (31.0, -5.0)])
  pen.restore()
}

// The ant carries its seeds on its back, and packs them closer if there are many.
fn draw_load(pen: Pen, offset: F64) {
  pen.save()
  pen.translate(-22.0 - offset, 0)
  pen.rotate(1.3)
  almond(pen, "#5a3708", 17.0, 13.0)
  almond(pen, "#ffd45e", 14.0, 10.0)
  pen.restore()
}

// The threads run to the edges of the three by three squares that the spider guards.
pub fn draw_web(pen: Pen) {
  pen.begin_path()
  for spoke in 0..16 {
    (x, y) = web_anchor(spoke)
    (next_x, next_y) = web_anchor(spoke + 1)
    pen.move_to(0, 0)
    pen.line_to(x, y)
    for share in [0.3, 0.53, 0.77, 1.0] {
      sag = share * 0.46
      pen.move_to(x * share, y * share)
      pen.quadratic_curve_to((x + next_x) * sag, (y + next_y) * sag, next_x * share, next_y * share)
    }
  }

  stroke(pen, "rgb(240 232 255 / 0.4)", 1.6)
}

fn web_anchor(spoke: Int) -> (F64, F64) {
  angle = tau * F64(spoke) / 16.0
  length = 144.0 / max(angle.cos().abs(), angle.sin().abs())
  (length * angle.cos(), length * angle.sin())
}

pub fn draw_spider(pen: Pen, seconds: F64) {
  both_sides(pen, side => {
    for leg in 0..4 {
      fan = 1.5 - F64(leg)
      creep = 2.5 * (seconds * 2.0 + fan * 2.0 + side).sin()
      foot = (4.0 + fan * 29.0 + creep, 50.0 - fan.abs() * 15.0)
      limb(pen, "#b49ad6", 3.2, [(10.0, 4.0), (8.0 + fan * 13.0, 31.0), foot])
    }

    limb(pen, "#f4ecff", 2.5, [(24.0, 5.0), (32.0, 5.0), (35.0, 2.0)])
  })

  oval(pen, outline, -15.0, 0.0, 26.0, 22.0)
  oval(pen, "#6f4b9b", -15.0, 0.0, 24.0, 20.0)
  for x in [-28.0, -18.0, -8.0] {
    line(pen, "#f0dcff", 3.0, [(x + 4.0, -8.0), (x - 2.0, 0.0), (x + 4.0, 8.0)])
  }

  disc(pen, outline, 15.0, 0.0, 15.0)
  disc(pen, "#523579", 15.0, 0.0, 13.0)
  both_sides(pen, _ => {
    disc(pen, "#ff6b6b", 22.0, 4.0, 3.2)
    disc(pen, "#ff6b6b", 16.0, 8.0, 2.0)
  })
}

pub fn draw_toad(pen: Pen, is_awake: Bool, seconds: F64) {
  breath = 1.5 * (seconds * 2.0).sin()
  if is_awake {
    limb(pen, "#ff7f96", 6.0, [(30.0, 0.0), (47.0 + 4.0 * (seconds * 6.0).sin(), 0.0)])
  }

  both_sides(pen, _ => {
    for toe in [-1.0, 0.0, 1.0] {
      limb(pen, "#b3b657", 4.0, [(14.0, 22.0), (21.0, 33.0), (31.0, 35.0 + 7.0 * toe)])
    }

    oval(pen, outline, -19.0, 28.0, 23.0, 15.0)
    oval(pen, "#8f9a3e", -19.0, 28.0, 20.5, 12.5)
  })

  oval(pen, outline, 0.0, 0.0, 40.5, 30.5 + breath)
  oval(pen, "#aab34e", 0.0, 0.0, 38.0, 28.0 + breath)
  both_sides(pen, _ => {
    for (x, y) in [(-25.0, 7.0), (-13.0, 16.0), (-6.0, 5.0), (3.0, 17.0)] {
      disc(pen, "#727c2c", x, y, 3.6)
    }

    draw_toad_eye(pen, is_awake)
  })
}

fn draw_toad_eye(pen: Pen, is_awake: Bool) {
  disc(pen, outline, 21.0, 15.0, 12.0)
  disc(pen, if is_awake { "#ffd23e" } else { "#8f9a3e" }, 21.0, 15.0, 10.0)
  if is_awake {
    oval(pen, outline, 23.0, 15.0, 3.5, 6.5)
  } else {
    line(pen, outline, 2.5, [(22.0, 8.0), (25.0, 15.0), (22.0, 22.0)])
  }
}

pub fn draw_snores(pen: Pen, seconds: F64) {
  for snore in 0..3 {
    cycles = seconds * 0.35 + F64(snore) / 3.0
    age = cycles - cycles.floor()
    label(
      pen,
      "rgb(235 245 255 / {1.0 - age * age})",
      "z",
      18.0 + 30.0 * age,
      -22.0 - 44.0 * age,
      30.0,
    )
  }
}
