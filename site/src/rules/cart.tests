const level = Course { sun: 0.0, heights: [0.0, 0.0] }
const ramp = Course { sun: 0.0, heights: [0.0, 2.0, 4.0, 6.0, 8.0] }

fn hold(edit cart: Cart, course: Course, held: [Control], seconds: Int) {
  for _ in 0..seconds * 50 { cart.advance(course, held, 0.02) }
}

test "the spit turns at half the wheels' rate, and stops when they do" {
  var cart = Cart {}
  hold(edit cart, level, [:go], 4)
  expect cart.speed == top_speed
  expect cart.dish(level).spin.is_near(-cart.x / 0.96, 1e-9)

  hold(edit cart, level, [:go, :brake], 1)
  stopped = cart.dish(level)
  hold(edit cart, level, [], 2)
  expect cart.speed == 0.0 and cart.dish(level) == stopped
}

test "on a slope, the spit follows the wheels along the ground, and the mast leans with the cart" {
  var cart = Cart { x: 12.0, lean: F64(0.2).atan() }
  hold(edit cart, ramp, [:go], 3)
  dish = cart.dish(ramp)
  expect dish.spin.is_near(-(cart.x - 12.0) * F64(1.04).sqrt() / 0.96, 1e-6)
  expect (cart.x - dish.pivot.x).is_near(0.4 / F64(1.04).sqrt(), 1e-6)
}

test "a slope tips the dish, and the cart doesn't roll back down it" {
  var cart = Cart { x: 20.0 }
  hold(edit cart, ramp, [], 8)
  expect cart.x == 20.0 and cart.dish(ramp).angle.tan().is_near(0.2, 0.001)
}

test "the cart goes on rocking after a bump" {
  bumpy = Course { ..level, bumps: [3.0] }
  var cart = Cart { speed: 3.0 }
  while cart.x < 6.0 { cart.advance(bumpy, [:go], 0.02) }
  expect cart.lean.abs() + cart.lean_speed.abs() > 0.05
}

test "the dish tilts either way, as far as its stops" {
  var cart = Cart {}
  hold(edit cart, level, [:tilt_right], 3)
  expect cart.tilt == -most_tilt and cart.dish(level).potato().center.x > 1.0
  hold(edit cart, level, [:tilt_left], 5)
  expect cart.tilt == most_tilt
}
