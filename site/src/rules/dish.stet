// The mirror, which is a parabola, and the potato at its focus.
import ./geometry { Oval, Point, Ray, point, roots, turned }

pub const half_width = 1.7
pub const focal_length = 1.5
pub const potato_radii = point(0.37, 0.28)

// `pivot` is the middle of the mirror. At an angle of 0 it faces straight up, and `spin` is how far
// the spit has turned the potato.
pub data Dish { pivot: Point, angle: F64, spin: F64 = 0.0 }

// Where a ray meets the dish. One that strikes the rusty back has no reflection.
pub data Strike { distance: F64, reflection: Ray? }

// How far the mirror has risen at this distance from its middle.
pub fn rise_at(across: F64) -> F64 { across * across / (4.0 * focal_length) }

pub fn Dish.potato(self) -> Oval {
  center = @pivot + turned(point(0.0, focal_length), @angle)
  Oval { center, radii: potato_radii, angle: @angle + @spin }
}

pub fn Dish.struck_by(self, ray: Ray) -> Strike? {
  Ray { from, heading } = ray.seen_from(@pivot, @angle)
  (near, far) = try roots(
    heading.x * heading.x,
    2.0 * from.x * heading.x - 4.0 * focal_length * heading.y,
    from.x * from.x - 4.0 * focal_length * from.y,
  )
  distance =
    try [near, far].first_where(d => d > 0.0 and (from.x + heading.x * d).abs() <= half_width)

  across = from.x + heading.x * distance
  normal = turned(point(-across, 2.0 * focal_length).normalize_or_zero(), @angle)
  approach = ray.heading.dot(normal)
  if approach >= 0.0 { return Strike { distance, reflection: none } }
  reflection = Ray { from: ray.at(distance), heading: ray.heading - normal * (2.0 * approach) }
  Strike { distance, reflection }
}
