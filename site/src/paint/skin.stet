// The potato from the outside, where only its skin shows how the cooking has gone.
import browser
import math { pi, tau }
import ../rules/geometry { Oval, Point, point, turned }
import ../rules/patches { first_skin, places, skin_size }
import ../rules/potato { Patch, Potato, boiling_heat, scorching_heat }
import ./brush { Brush, scatter }

// A point of a slightly lumpy potato, from its middle at a radius of 0 to its skin at 1.
pub fn lumpy(angle: F64, radius: F64) -> Point {
  lump = 0.03 * (3.0 * angle + 0.6).sin() + 0.015 * (5.0 * angle).cos()
  turned(point(radius * (1.0 + lump), 0.0), angle)
}

pub fn trace_outline(brush: Brush) {
  brush.pen.begin_path()
  brush.trace(List.filled_by(72, i => lumpy(F64(i) / 72.0 * tau, 1.0)))
  brush.pen.close_path()
}

fn skin_color(cooked: F64, charred: F64, opacity: F64) -> Text {
  lightness = (66.0 - 22.0 * cooked) * (1.0 - 0.8 * charred)
  "hsl({38.0 - 10.0 * cooked} {48.0 + 14.0 * cooked - 35.0 * charred}% {lightness}% / {opacity})"
}

fn glow_color(patch: Patch) -> Text {
  heat = min(F64(patch.heat) / F64(scorching_heat), 1.0)
  "rgb(255 70 10 / {0.85 * heat.powi(5) * (1.0 - 0.85 * patch.charred_share())})"
}

// Fills the pen's path with a wedge of color for each patch of skin.
fn fill_around(brush: Brush, potato: Potato, color_of: fn(Patch) -> Text) {
  wedges = brush.pen.create_conic_gradient(0, 0, 0)
  for i, patch in potato.patches[first_skin..] {
    wedges.add_color_stop(places[first_skin + i].angle() / tau, color_of(patch))
  }

  brush.pen.fill_style = wedges
  brush.pen.fill()
}

// The side that faces us is given the skin's average color, which hides where the wedges meet.
fn fill_face(brush: Brush, potato: Potato) {
  skin = potato.patches[first_skin..]
  cooked = skin.sum(patch => patch.cooked_share()) / F64(skin_size)
  charred = skin.sum(patch => patch.charred_share()) / F64(skin_size)
  face = brush.pen.create_radial_gradient(0, 0, 0.1, 0, 0, 0.85)
  face.add_color_stop(0, skin_color(cooked * 0.7, charred * charred, 1.0))
  face.add_color_stop(1, skin_color(cooked, charred, 0.0))
  brush.pen.fill_style = face
  brush.pen.fill()
}

pub fn paint_potato(brush: Brush, potato: Potato, oval: Oval, shows_heat: Bool = true) {
  brush.at(oval.center, oval.angle, () => {
    brush.pen.scale(oval.radii.x, oval.radii.y)
    trace_outline(brush)
    brush.stroke(0.09, "#4a2c17")
    fill_around(
      brush,
      potato,
      patch => skin_color(patch.cooked_share(), patch.charred_share(), 1.0),
    )
    if shows_heat { fill_around(brush, potato, glow_color) }
    fill_face(brush, potato)
    for i in 0..22 {
      eye = lumpy(F64(i) * 2.4, 0.2 + 0.65 * scatter(i))
      size = if i < 5 { 0.075 } else { 0.022 }
      brush.blob(eye.x, eye.y, size, size * 0.65, "#4a2c1777", angle: F64(i))
    }
  })
}

// A hot potato steams, and one that's scorching smokes. Either trails behind a moving cart.
pub fn paint_fumes(brush: Brush, potato: Potato, from: Point, speed: F64, seconds: F64) {
  if potato.hottest() < boiling_heat { return }
  (rgb, thickness) = if potato.is_scorching() { ("45 38 36", 0.55) } else { ("255 255 255", 0.3) }
  for i in 0..14 {
    age = (seconds * 0.7 + F64(i) / 14.0).floor_mod(1.0)
    puff = from + point((scatter(i) - 0.5 - speed * 0.6) * age, 0.2 + 1.9 * age)
    brush.disc(
      puff.x,
      puff.y,
      0.08 + 0.3 * age,
      "rgb({rgb} / {thickness * (age.sqrt() * pi).sin()})",
    )
  }
}

// The drops start on the potato, since it cools at once, and then bounce off and fall. `age` runs
// from 0 to 1.
pub fn paint_spray(brush: Brush, center: Point, age: F64) {
  opacity = 1.0 - age * age
  brush.glow(center, 0.6 + 0.5 * age, "70 170 255", 0.8 * opacity)
  for i in 0..40 {
    reach = 0.1 + 0.35 * scatter(i) + (0.3 + 1.3 * scatter(i + 40)) * age
    drop = center + turned(point(reach, 0.0), F64(i) * 2.4) + point(0.0, (0.9 - 1.6 * age) * age)
    size = 0.035 + 0.035 * scatter(i + 80)
    brush.blob(drop.x, drop.y, size, size * 1.3, "rgb(20 120 235 / {opacity})")
    brush.disc(drop.x - size * 0.3, drop.y + size * 0.4, size * 0.4, "rgb(235 248 255 / {opacity})")
  }
}
