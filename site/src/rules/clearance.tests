// Rays aren't traced against the ground, and their reflections aren't traced against shade. These
// tests show that neither could be in the way, in any field and however the cart is driven.
import ./cart { Cart, Control, most_tilt, top_speed }
import ./course { Course }
import ./dish { focal_length, half_width, potato_radii, rise_at }
import ./farm { Field }
import ./geometry { point, turned }
import ./potato { Step }
import ./sunlight { sun_rays }

const tick = 0.02

// The track is marked off in spots, of which the cart passes at most two in a tick.
const spacing = top_speed * tick / 2.0

// These allow for what lies between the samples, and for other lengths of tick. They're in meters
// and radians.
const spare_room = 0.25
const spare_lean = 0.05

fn spots_along(course: Course) -> List<F64> {
  List.filled_by((course.length() / spacing).to_int_clamped() + 3, i => F64(i) * spacing)
}

fn slope_under_cart(course: Course, x: F64) -> F64 {
  (rear, front) = Cart { x }.axles(course)
  (front.y - rear.y).atan2(front.x - rear.x)
}

// How much of a slope that was felt for one tick shows in the cart's lean, on each tick from then
// on.
fn echoes_of_a_jolt() -> List<F64> {
  ramp = Course { sun: 0.0, heights: [0.0, 2.0, 4.0] }
  level = Course { sun: 0.0, heights: [0.0, 0.0, 0.0] }
  var cart = Cart { x: 10.0 }, echoes = List<F64>()
  for i in 0..250 {
    cart.advance(if i == 0 { ramp } else { level }, [:brake], tick)
    echoes.push(cart.lean / slope_under_cart(ramp, 10.0))
  }

  echoes
}

// The furthest that the cart could lean to one side at each spot. Its springs are linear, so its
// lean is the sum of the echoes of the slopes that it has been on. This finds the way of getting to
// each spot that makes that sum greatest, for a driver who can even change speed in an instant.
fn worst_leans(course: Course, side: F64) -> List<F64> {
  slopes = spots_along(course).map(x => side * slope_under_cart(course, x))
  var worst = List.filled(slopes.size, 0.0)
  for echo in reverse echoes_of_a_jolt() {
    for i in reverse 0..worst.size {
      worst[i] = max(worst[i], max(worst[max(i - 1, 0)], worst[max(i - 2, 0)])) + echo * slopes[i]
    }
  }

  worst.map(lean => side * (lean + spare_lean))
}

// The cart at every other spot, with leans from the worst one way to the worst the other.
fn stances_on(course: Course) -> List<Cart> {
  (least, most) = (worst_leans(course, -1.0), worst_leans(course, 1.0))
  var stances = List<Cart>()
  for i in 0..least.size by 2 {
    for share in [0.0, 0.25, 0.5, 0.75, 1.0] {
      stances.push(Cart { x: F64(i) * spacing, lean: least[i] + (most[i] - least[i]) * share })
    }
  }

  stances
}

type Rhythm = List<(List<Control>, u8)> where it.size <= 4

test "no drive rocks the cart further than the worst that was worked out" (
  field: Field,
  rhythm: Rhythm,
  ms: Step,
) {
  set_time_limit(2m)
  course = field.course()
  (least, most) = (worst_leans(course, -1.0), worst_leans(course, 1.0))
  var cart = Cart {}
  loop {
    // Each round ends with a second of Go, so that it gets to the table.
    for (held, hundredths) in rhythm + [([:go], 100)] {
      for _ in 0..Int(hundredths) * 10 / ms {
        cart.advance(course, held, F64(ms) / 1000.0)
        spot = (cart.x / spacing).to_int_clamped()
        expect least[spot] <= cart.lean <= most[spot]
        if cart.x >= course.length() { return }
      }
    }
  }
}

test "the mirror is always well above the ground" {
  set_time_limit(2m)
  for field in Field.all {
    course = field.course()
    for cart in stances_on(course) {
      for notch in -6..=6 {
        dish = Cart { ..cart, tilt: most_tilt * F64(notch) / 6.0 }.dish(course)
        for across in [-half_width, -half_width / 2.0, 0.0, half_width / 2.0, half_width] {
          spot = dish.pivot + turned(point(across, rise_at(across)), dish.angle)
          expect spot.y > course.ground_at(spot.x) + spare_room
        }
      }
    }
  }
}

// So a ray that ends above the ground was above it all the way.
test "the sun is higher than any slope, even a molehill's" {
  for field in Field.all {
    course = field.course()
    toward_sun = turned(point(0.0, 0.01), course.sun)
    for x in spots_along(course) {
      expect course.ground_at(x + toward_sun.x) < course.ground_at(x) + toward_sun.y
    }
  }
}

test "every shade stays below where the rays start, and out of the dish's reach" {
  set_time_limit(2m)

  // A reflection that lands never gets further than this from the middle of the mirror.
  reach = max(half_width.hypot(rise_at(half_width)), focal_length + potato_radii.x)
  for field in Field.all {
    course = field.course()
    pivots = stances_on(course).map(cart => cart.dish(course).pivot)
    var sky = F64.max_value()
    for pivot in pivots {
      for ray in sun_rays(pivot, course.sun) { sky = min(sky, ray.from.y) }
    }

    // A cloud takes just over 25 seconds to go there and back.
    for fifths in 0..130 {
      for shade in course.shades_at(F64(fifths) / 5.0) {
        radius = max(shade.radii.x, shade.radii.y)
        expect shade.center.y + radius < sky
        expect pivots.all(pivot => (shade.center - pivot).length() > radius + reach + spare_room)
      }
    }
  }
}
