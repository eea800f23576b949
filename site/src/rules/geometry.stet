// Points, rays and ovals. Lengths are in meters, y is up, and angles are counterclockwise radians.
import vectors

pub type Point = vectors.Vec2<F64>

pub fn point(x: F64, y: F64) -> Point { vectors.vec2(x, y) }

pub fn turned(vector: Point, angle: F64) -> Point { vector.rotate(point(angle.cos(), angle.sin())) }

// `heading` has a length of 1, so that distances along the ray are in meters.
pub data Ray { from: Point, heading: Point }

pub fn Ray.at(self, distance: F64) -> Point { @from + @heading * distance }

// The same ray, as seen by something that stands at `origin` and has turned by `angle`.
pub fn Ray.seen_from(self, origin: Point, angle: F64) -> Ray {
  back = point(angle.cos(), -angle.sin())
  Ray { from: (@from - origin).rotate(back), heading: @heading.rotate(back) }
}

pub data Oval { center: Point, radii: Point, angle: F64 = 0.0 }

pub fn Oval.circle(center: Point, radius: F64) -> Oval {
  Oval { center, radii: point(radius, radius) }
}

// How far the ray goes before it meets the oval's edge, if it ever does.
pub fn Oval.met_by(self, ray: Ray) -> F64? {
  local = ray.seen_from(@center, @angle)
  from = local.from.over(@radii)
  heading = local.heading.over(@radii)
  (near, far) = try roots(heading.dot(heading), 2.0 * from.dot(heading), from.dot(from) - 1.0)
  [near, far].first_where(distance => distance > 0.0)
}

// Which part of the oval's edge a point is on, as an angle that turns with the oval.
pub fn Oval.bearing_of(self, spot: Point) -> F64 {
  local = turned(spot - @center, -@angle).over(@radii)
  local.y.atan2(local.x)
}

// Solves a t² + b t + c = 0, and gives the lesser root first. This form stays accurate as `a`
// nears 0, which it does whenever the dish points straight at the sun. One root is then infinite.
pub fn roots(a: F64, b: F64, c: F64) -> (F64, F64)? {
  discriminant = b * b - 4.0 * a * c
  if discriminant <= 0.0 { return none }
  q = -(b + discriminant.sqrt().copysign(b)) / 2.0
  (min(q / a, c / q), max(q / a, c / q))
}
