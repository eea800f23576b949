// Draws each ray just as the rules traced it.
import browser
import ../rules/drive { Drive }
import ../rules/geometry { Point, Ray, point, turned }
import ../rules/sunlight { Beam, light_percent }
import ./brush { Brush }

// Where a ray's fall from the sun ends. One that passes the dish by isn't drawn.
fn end_of_fall(beam: Beam) -> Point? {
  match beam {
    :shaded(at) | :landed(at, _, _) => at
    :strayed(reflection) => reflection.from
    :passed_by => none
  }
}

// Strokes the pen's path with light that fades away between two points.
fn stroke_fading(brush: Brush, from: Point, to: Point, width: F64, strength: F64) {
  fade = brush.pen.create_linear_gradient(from.x, from.y, to.x, to.y)
  fade.add_color_stop(0, "rgb(255 226 110 / {strength})")
  fade.add_color_stop(0.55, "rgb(255 240 165 / {strength * 0.7})")
  fade.add_color_stop(1, "rgb(255 248 200 / 0)")
  brush.pen.stroke_style = fade
  brush.pen.line_width = width
  brush.pen.stroke()
}

pub fn paint_sunbeams(brush: Brush, drive: Drive, sun: Point) {
  toward_sun = turned(point(0.0, 1.0), drive.course.sun)
  brush.pen.begin_path()
  for end in drive.beams.filter_map(end_of_fall) { brush.trace([end, end + toward_sun * 12.0]) }
  stroke_fading(brush, drive.dish().pivot, sun, 0.045, 0.65)
}

fn paint_stray(brush: Brush, ray: Ray) {
  brush.pen.begin_path()
  brush.trace([ray.from, ray.at(4.0)])
  stroke_fading(brush, ray.from, ray.at(4.0), 0.025, 0.9)
}

pub fn paint_reflections(brush: Brush, drive: Drive) {
  strength = F64(light_percent(drive.beams)) / 100.0
  brush.glow(drive.dish().potato().center, 1.2, "255 205 80", strength)
  for beam in drive.beams {
    match beam {
      :landed(mirror, skin, _) =>
        brush.line([(mirror.x, mirror.y), (skin.x, skin.y)], 0.03, "#ffa51fdd")
      :strayed(reflection) => paint_stray(brush, reflection)
      else => continue
    }
  }
}

pub fn paint_hot_spots(brush: Brush, beams: [Beam]) {
  for beam in beams {
    if beam is :landed(_, skin, _) { brush.disc(skin.x, skin.y, 0.015, "#fff8d0cc") }
  }
}
