// The sky and the far hills, which have no part in the game.
import browser
import ../rules/geometry { Point, point }
import ./brush { Brush, scatter }
import ./camera { Camera }
import ./colors { Colors }

pub fn paint_sky(brush: Brush, camera: Camera, colors: Colors, sun: Point) {
  sky = brush.pen.create_linear_gradient(0, camera.top, 0, camera.subject.y + 1.5)
  for i, color in colors.sky { sky.add_color_stop(F64(i) / 2.0, color) }
  brush.pen.fill_style = sky
  brush.pen.fill_rect(
    camera.left,
    camera.bottom,
    camera.right - camera.left,
    camera.top - camera.bottom,
  )
  brush.glow(sun, 4.5, "255 240 180", 0.8)
  brush.disc(sun.x, sun.y, 1.15, "#fff3b866")
  brush.disc(sun.x, sun.y, 0.92, "#fffbe0")
}

pub fn paint_far_hills(brush: Brush, camera: Camera, colors: Colors) {
  for layer, color in colors.hills {
    // A range slides along with the camera, and the further off it is, the better it keeps up.
    shift = camera.subject * (0.9 - 0.17 * F64(layer))
    slid = Camera {
      ..camera,
      left: camera.left - shift.x,
      right: camera.right - shift.x,
      bottom: camera.bottom - shift.y,
    }

    brush.at(shift, 0.0, () => paint_range(brush, slid, layer, color))
  }
}

fn ridge_at(layer: Int, x: F64) -> F64 {
  depth = F64(layer)
  3.1 - 0.85 * depth + 0.55 * (x * 0.27 + depth * 2.4).sin() + 0.22 * (x * 0.71 + depth).sin()
}

fn paint_range(brush: Brush, camera: Camera, layer: Int, color: Str) {
  brush.shape(camera.below(0.4, x => ridge_at(layer, x)), color)
  if layer == 0 { return }

  for (i, x) in camera.stations(0.8) {
    (y, luck) = (ridge_at(layer, x), scatter(i * 3 + layer))
    size = F64(layer) * (0.1 + 0.1 * scatter(i))
    if luck < 0.14 {
      brush.blob(x, y + size * 1.5, size * 0.55, size * 1.9, color)
    } else if luck < 0.34 {
      brush.disc(x, y + size * 0.5, size, color)
    } else if luck > 0.88 and layer == 2 {
      brush.at(point(x, y - 0.35 - 0.4 * scatter(i)), 0.0, () => paint_sheep(brush))
    }
  }
}

fn paint_sheep(brush: Brush) {
  for x in [-0.09, 0.09] { brush.line([(x, 0.0), (x, -0.19)], 0.035, "#55604f") }
  brush.blob(0.0, 0.0, 0.19, 0.13, "#f4f3e4")
  brush.blob(0.2, -0.03, 0.08, 0.055, "#55604f", angle: -0.8)
}
