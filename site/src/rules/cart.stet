// How the cart rolls and rocks, and where that leaves the dish.
import ./course { Course }
import ./dish { Dish }
import ./geometry { Point, point, turned }

pub const wheel_radius = 0.48
pub const half_wheelbase = 1.1
pub const mast_height = 2.0
pub const top_speed = 6.0
pub const most_tilt = 1.2

// The spit turns once for every two turns of the wheels.
const gearing = 0.5

// These are accelerations, in meters per second squared. The drag is for each meter per second.
const motor = 2.6
const brakes = 7.0
const gravity = 3.6
const friction = 0.12
const drag = 0.14

// The springs let the cart rock about once a second, and settle in two or three swings.
const stiffness = 42.0
const damping = 2.8

// A key tilts the dish by this many radians a second.
const tilt_speed = 0.8

pub type Control = go | brake | tilt_left | tilt_right

// `lean` is the angle of the cart's body, and `tilt` is the dish's angle on top of that. `rolled`
// is measured along the ground.
pub data Cart {
  x: F64 = 0.0,
  speed: F64 = 0.0,
  rolled: F64 = 0.0,
  lean: F64 = 0.0,
  lean_speed: F64 = 0.0,
  tilt: F64 = 0.0,
}

// A wheel rests on whichever part of the ground lifts it highest.
fn axle_at(course: Course, x: F64) -> Point {
  var y = F64.min_value()
  for i in -3..=3 {
    aside = F64(i) * wheel_radius / 5.0
    y = max(y, course.ground_at(x + aside) + (wheel_radius * wheel_radius - aside * aside).sqrt())
  }

  point(x, y)
}

// Gives the rear axle, and then the front one.
pub fn Cart.axles(self, course: Course) -> (Point, Point) {
  (axle_at(course, @x - half_wheelbase), axle_at(course, @x + half_wheelbase))
}

pub fn Cart.middle(self, course: Course) -> Point {
  (rear, front) = @axles(course)
  rear.mix(front, 0.5)
}

// The angle of the ground between the wheels, which is the lean that the cart settles to.
pub fn Cart.slope(self, course: Course) -> F64 {
  (rear, front) = @axles(course)
  (front.y - rear.y).atan2(front.x - rear.x)
}

pub fn Cart.wheel_angle(self) -> F64 { -@rolled / wheel_radius }

pub fn Cart.dish(self, course: Course) -> Dish {
  Dish {
    pivot: @middle(course) + turned(point(0.0, mast_height), @lean),
    angle: @lean + @tilt,
    spin: @wheel_angle() * gearing,
  }
}

pub fn Cart.tilt_by(edit self, angle: F64) { @tilt = (@tilt + angle).clamp(-most_tilt, most_tilt) }

pub fn Cart.advance(edit self, course: Course, held: [Control], seconds: F64) {
  if held.has(:tilt_left) { @tilt_by(tilt_speed * seconds) }
  if held.has(:tilt_right) { @tilt_by(-tilt_speed * seconds) }

  slope = @slope(course)
  @roll(slope, held, seconds)
  @lean_speed += (stiffness * (slope - @lean) - damping * @lean_speed) * seconds
  @lean += @lean_speed * seconds
}

// A ratchet keeps the cart from rolling backward.
fn Cart.roll(edit self, slope: F64, held: [Control], seconds: F64) {
  push = if held.has(:brake) { -brakes } else if held.has(:go) { motor } else { 0.0 }
  resistance = gravity * slope.sin() + friction + drag * @speed
  @speed = (@speed + (push - resistance) * seconds).clamp(0.0, top_speed)
  @rolled += @speed * seconds
  @x += @speed * slope.cos() * seconds
}
