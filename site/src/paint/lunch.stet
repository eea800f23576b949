// The table from above, where a knife slices the potato open.
import browser
import math { pi }
import ../rules/geometry { Oval, point }
import ../rules/potato { Potato, cooking_heat }
import ./brush { Brush, scatter }
import ./skin { paint_potato }
import ./slice { paint_slice }

// The plate has a radius of 1, and the potato lies with its long way up the screen.
const radii = point(0.52, 0.39)

// Eases from 0 to 1 as `seconds` goes from `start` to `end`.
fn progress(seconds: F64, start: F64, end: F64) -> F64 {
  t = ((seconds - start) / (end - start)).clamp(0.0, 1.0)
  t * t * (3.0 - 2.0 * t)
}

pub fn paint_lunch(brush: Brush, potato: Potato, seconds: F64) {
  paint_cloth(brush)

  // The plate goes beside the verdict on a wide screen, and above it on a tall one.
  (width, height) = (brush.size.x, brush.size.y)
  (center, radius) = if width > height {
    (point(width * 0.29, height * 0.5), min(width * 0.24, height * 0.43))
  } else {
    (point(width * 0.48, height * 0.24), min(width * 0.42, height * 0.22))
  }

  brush.at(center, 0.0, () => {
    brush.pen.scale(radius, radius)
    paint_plate(brush)
    paint_serving(brush, potato, progress(seconds, 1.1, 1.9))
    paint_knife(brush, progress(seconds, 0.1, 0.6) - progress(seconds, 1.2, 2.0), seconds)
    if potato.hottest() > cooking_heat { paint_steam(brush, seconds) }
  })
}

fn paint_cloth(brush: Brush) {
  (width, height) = (brush.size.x, brush.size.y)
  check = max(width, height) / 24.0
  brush.box(0.0, 0.0, width, height, "#fbefd9")
  for i in 0..12 {
    brush.box(F64(2 * i) * check, 0.0, check, height, "#cf403070")
    brush.box(0.0, F64(2 * i) * check, width, check, "#cf403070")
  }
}

fn paint_plate(brush: Brush) {
  brush.disc(0.02, 0.04, 1.01, "#4a1c1240")
  for (radius, color) in [
    (1.0, "#ffffff"), (0.975, "#2f6497"), (0.88, "#4b82b4"), (0.865, "#3a72a6"),
  ] {
    brush.disc(0.0, 0.0, radius, color)
  }

  brush.at(point(0.1, 0.66), 0.3, () => {
    brush.box(-0.1, -0.06, 0.2, 0.15, "#e9c85e")
    brush.box(-0.1, -0.08, 0.2, 0.14, "#fff0a8")
  })

  for i in 0..5 {
    brush.at(
      point(-0.1, 0.68),
      2.0 + F64(i) * 0.65,
      () => brush.blob(0.08, 0.0, 0.08, 0.028, "#62b04f"),
    )
  }
}

// The halves fall open like a book, so each is the mirror image of the other.
fn paint_serving(brush: Brush, potato: Potato, opened: F64) {
  if opened < 1.0 {
    brush.at(point(0.0, 0.0), 0.0, () => {
      brush.pen.scale(1.0 - opened * opened, 1)
      paint_potato(
        brush,
        potato,
        Oval { center: point(0.0, 0.0), radii, angle: pi / 2.0 },
        shows_heat: false,
      )
    })
  }

  if opened == 0.0 { return }
  for side in [-1.0, 1.0] {
    brush.at(point(side * 0.43 * opened, 0.0), 0.0, () => {
      brush.blob(0.02, 0.05, 0.41 * opened, 0.55, "#10253f55")
      brush.pen.scale(side * radii.y * opened, radii.x)
      brush.pen.rotate(pi / 2.0)
      paint_slice(brush, potato)
    })
  }
}

// The knife lies beside the plate when `reach` is 0, and saws at the potato when it's 1.
fn paint_knife(brush: Brush, reach: F64, seconds: F64) {
  sawing = reach * (0.2 + 0.14 * (seconds * 18.0).sin())
  brush.at(point(1.11 * (1.0 - reach), sawing), 0.0, () => {
    brush.line([(0.025, -0.68), (0.025, 0.78)], 0.08, "#4a1c1230")
    brush.shape(
      [
        (0.035, 0.25), (0.035, -0.8), (-0.02, -0.73), (-0.06, -0.58), (-0.075, -0.35),
        (-0.075, 0.22),
      ],
      "#d5dde4",
    )
    brush.line([(0.03, 0.25), (0.03, -0.78)], 0.014, "#96a3af")
    brush.line([(0.0, 0.27), (0.0, 0.75)], 0.085, "#5a3822")
    for y in [0.36, 0.66] { brush.disc(0.0, y, 0.013, "#e9c85e") }
  })
}

fn paint_steam(brush: Brush, seconds: F64) {
  for i in 0..8 {
    age = (seconds * 0.25 + F64(i) / 8.0).floor_mod(1.0)
    wisp = point(1.2 * scatter(i) - 0.6 + 0.05 * (age * 7.0).sin(), -0.3 - 0.6 * age)
    brush.glow(wisp, 0.12 + 0.2 * age, "255 255 255", 0.3 * (age * pi).sin())
  }
}
