// The cart, its dish, and the hen who rides along.
import browser
import math { pi, tau }
import ../rules/cart { Cart, mast_height, wheel_radius }
import ../rules/course { Course }
import ../rules/dish { focal_length, half_width, rise_at }
import ../rules/drive { Drive }
import ../rules/geometry { point, turned }
import ./brush { Brush }

const iron = "#3d3a40"

pub fn paint_rig(brush: Brush, drive: Drive) {
  cart = drive.cart
  brush.at(cart.middle(drive.course), cart.lean, () => {
    paint_mast(brush, cart.rolled)
    alarm = if drive.potato.is_scorching() { 1.0 } else { min(cart.lean_speed.abs() * 1.5, 1.0) }
    ducking = (-cart.tilt - 0.6).clamp(0.0, 0.42)
    brush.at(
      point(1.2, 0.5 + 0.12 * alarm - ducking),
      -cart.lean,
      () => paint_hen(brush, alarm, drive.seconds()),
    )
    paint_body(brush)
  })

  paint_wheels_and_dish(brush, cart, drive.course)
}

// It has no hen and no potato, so it can't be taken for the player's.
pub fn paint_ghost(brush: Brush, cart: Cart, course: Course) {
  brush.pen.global_alpha = 0.4
  brush.at(cart.middle(course), cart.lean, () => {
    paint_mast(brush, cart.rolled)
    paint_body(brush)
  })

  paint_wheels_and_dish(brush, cart, course)
  brush.pen.global_alpha = 1.0
}

fn paint_wheels_and_dish(brush: Brush, cart: Cart, course: Course) {
  ((rear, front), dish) = (cart.axles(course), cart.dish(course))
  for axle in [rear, front] { brush.at(axle, cart.wheel_angle(), () => paint_wheel(brush)) }
  brush.at(dish.pivot, dish.angle, () => paint_dish(brush, dish.spin))
}

fn paint_mast(brush: Brush, rolled: F64) {
  top = mast_height - 0.2
  brush.line([(-0.5, 0.4), (0.0, top), (0.5, 0.4)], 0.12, "#7b5536")
  brush.line([(-0.28, 1.0), (0.28, 1.0)], 0.09, "#7b5536")

  // This chain drives the spit, so its links move with the wheels.
  brush.pen.set_line_dash([0.05, 0.08])
  brush.pen.line_dash_offset = -rolled * 0.25
  brush.line([(-1.22, 0.05), (-0.16, top + 0.05), (0.1, top - 0.15), (-1.0, -0.05)], 0.045, iron)
  brush.pen.set_line_dash(List<F64>())
}

fn paint_body(brush: Brush) {
  brush.shape([(-1.5, 0.02), (-1.68, 0.58), (1.68, 0.58), (1.5, 0.02)], "#c9432e")
  brush.line([(-1.55, 0.29), (1.55, 0.29)], 0.025, "#952d1f")
  brush.line([(-1.68, 0.58), (1.68, 0.58)], 0.09, "#f6e7c4")
}

fn paint_wheel(brush: Brush) {
  for i in 0..4 {
    tip = turned(point(wheel_radius - 0.08, 0.0), F64(i) * pi / 4.0)
    brush.line([(tip.x, tip.y), (-tip.x, -tip.y)], 0.04, "#f6e7c4")
  }

  for (radius, color) in [(wheel_radius - 0.1, "#f0b840"), (wheel_radius - 0.05, iron)] {
    brush.pen.begin_path()
    brush.pen.arc(0, 0, radius, 0, tau)
    brush.stroke(0.1, color)
  }

  brush.disc(0.0, 0.0, 0.1, iron)
}

fn paint_dish(brush: Brush, spin: F64) {
  mirror = List.filled_by(21, i => half_width * (F64(i) / 10.0 - 1.0)).map(x => (x, rise_at(x)))
  back = mirror.reversed().map(((x, y)) => (x, 1.35 * y - 0.25))
  brush.line([mirror[1], (0.0, focal_length), mirror[19]], 0.04, iron)
  brush.shape(mirror, "#46658266")
  brush.shape(mirror + back, "#66717d")
  for x in [-0.9, 0.55, 1.1] {
    brush.blob(x, rise_at(x) - 0.11, 0.13, 0.04, "#a5643a", angle: x / 2.6)
  }

  brush.line(mirror, 0.07, "#f4fcff")
  brush.at(point(0.0, -0.22), spin, () => paint_cog(brush))
}

fn paint_cog(brush: Brush) {
  for i in 0..8 {
    tooth = turned(point(0.16, 0.0), F64(i) * tau / 8.0)
    brush.disc(tooth.x, tooth.y, 0.04, "#f0b840")
  }

  brush.disc(0.0, 0.0, 0.15, "#f0b840")
  brush.disc(0.0, 0.0, 0.05, iron)
}

// `alarm` runs from 0 to 1, and makes her flap.
fn paint_hen(brush: Brush, alarm: F64, seconds: F64) {
  feathers = "#fffaf0"
  for angle in [-0.6, -1.1] { brush.blob(-0.27, 0.36, 0.2, 0.07, feathers, angle: angle) }
  for x in [0.13, 0.2, 0.27] { brush.disc(x, 0.72, 0.05, "#dc3c2a") }
  brush.shape([(0.3, 0.62), (0.46, 0.56), (0.3, 0.51)], "#f0a020")
  brush.blob(0.0, 0.22, 0.31, 0.23, feathers)
  brush.blob(0.19, 0.48, 0.14, 0.22, feathers)
  brush.blob(0.31, 0.46, 0.035, 0.06, "#dc3c2a")
  brush.disc(0.24, 0.59, 0.022 + 0.012 * alarm, iron)
  flap = alarm * (0.7 + 0.6 * (seconds * 28.0).sin())
  brush.at(point(0.08, 0.28), -flap, () => brush.blob(-0.14, 0.0, 0.2, 0.1, "#e3d3b6"))
}
