// Which part of the farm is on the screen.
import ../rules/course { Course }
import ../rules/geometry { Point, point, turned }

// The edges are in meters, and `scale` is pixels to a meter. `subject` is the ground under the
// cart.
pub data Camera { left: F64, right: F64, bottom: F64, top: F64, scale: F64, subject: Point }

// `framing` says where the cart goes, from (0, 0) at the bottom left to (1, 1) at the top right.
pub fn Camera.following(course: Course, x: F64, screen: Point, framing: Point) -> Camera {
  scale = min(screen.y / 14.0, screen.x / 9.0)
  seen = screen / scale

  // Averaging the hills keeps the camera steadier than the cart.
  y = (course.hill_at(x - 4.0) + course.hill_at(x) + course.hill_at(x + 4.0)) / 3.0
  (left, bottom) = (x - seen.x * framing.x, y - seen.y * framing.y)
  Camera { left, right: left + seen.x, bottom, top: bottom + seen.y, scale, subject: point(x, y) }
}

// Numbers the places that are `spacing` apart, and gives each one that's on or near the screen.
pub fn Camera.stations(self, spacing: F64) -> List<(Int, F64)> {
  first = (@left / spacing).floor().to_int_clamped() - 1
  last = (@right / spacing).ceil().to_int_clamped() + 1
  List.filled_by(last - first + 1, i => (first + i, F64(first + i) * spacing))
}

// The corners of everything on the screen that's below a curve.
pub fn Camera.below(self, spacing: F64, height_at: fn(F64) -> F64) -> List<(F64, F64)> {
  var corners = @stations(spacing).map(((_, x)) => (x, height_at(x)))
  corners.extend([(@right + 1.0, @bottom - 9.0), (@left - 1.0, @bottom - 9.0)])
  corners
}

// The sun is drawn in its true direction from the dish, as far off as fits on the screen.
pub fn Camera.sun_spot(self, sun: F64) -> Point {
  dish = @subject + point(0.0, 2.5)
  toward = turned(point(0.0, 1.0), sun)
  room_aside = if toward.x > 0.0 { @right - dish.x } else { dish.x - @left }
  dish + toward * min(min(@top - 1.5 - dish.y, 7.0) / toward.y, room_aside / toward.x.abs())
}
