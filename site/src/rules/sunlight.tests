import math { pi }
import ./patches { places }

const upright = Dish { pivot: point(0.0, 0.0), angle: 0.0 }

fn falling_at(x: F64) -> Ray { Ray { from: point(x, 20.0), heading: point(0.0, -1.0) } }

test "a ray along the axis reflects toward the focus" {
  :landed(mirror, skin, _) = follow(falling_at(1.2), upright, []) else panic("it should land")
  expect (mirror - point(1.2, 0.24)).length() < 1e-9
  expect (skin - mirror).cross(point(0.0, 1.5) - mirror).abs() < 1e-9
}

test "sun that falls straight on the potato doesn't count" {
  :shaded(at) = follow(falling_at(0.0), upright, []) else panic("the potato should stop it")
  expect at.y.is_near(1.78, 1e-9)
}

test "a dish that faces the sun gets all the light, and one 20° off gets none" (sun: i8, spin: u8) {
  angle = F64(sun / 3).to_radians()
  aimed = Dish { pivot: point(31.0, 4.0), angle, spin: F64(spin) }
  expect light_percent(shine(angle, aimed, [])) == 100
  expect light_percent(shine(angle + each(-0.35, 0.35), aimed, [])) == 0
}

test "the back of the dish reflects nothing" {
  expect shine(0.0, Dish { ..upright, angle: pi }, []).all(beam => beam is :shaded(_) | :passed_by)
}

test "the light falls on the side that faces the mirror, wherever the spit has turned" {
  // The skin's patches run from 64 on the right, over the top, to 82 on the left.
  expect lit_patches(shine(0.0, upright, [])).all(patch => patch >= 82)
  expect lit_patches(shine(0.0, Dish { ..upright, spin: pi }, [])).all(patch => 64 <= patch < 82)
  expect lit_patches(shine(0.0, Dish { ..upright, spin: pi / 2.0 }, []))
    .all(patch => 73 <= patch < 91)
}

test "a ray warms the patch of skin that it lands on" (error: i8, spin: i16) {
  dish = Dish { pivot: point(3.0, 1.0), angle: 0.4 + F64(error) / 900.0, spin: F64(spin) / 50.0 }
  focus = dish.pivot + turned(point(0.0, 1.5), dish.angle)
  for beam in shine(0.4, dish, []) {
    :landed(_, skin, patch) = beam else continue
    bearing = places[patch].angle()
    middle = turned(point(0.37 * bearing.cos(), 0.28 * bearing.sin()), dish.angle + dish.spin)

    // No patch of skin is wider than 6.5 cm.
    expect places[patch].ring == 4 and (focus + middle - skin).length() < 0.0325
  }
}

test "a tree shades the dish only if it's between the dish and the sun" {
  expect lit_patches(shine(0.0, upright, [])).size == 26
  expect lit_patches(shine(0.0, upright, [Oval.circle(point(0.0, 8.0), 2.0)])).size == 0
  expect lit_patches(shine(0.0, upright, [Oval.circle(point(2.0, 8.0), 2.0)])).size == 13
  expect lit_patches(shine(0.0, upright, [Oval.circle(point(0.0, -8.0), 2.0)])).size == 26
}

test "the Sun gauge reads a half when half of the dish is shaded" {
  expect light_percent(shine(0.0, upright, [Oval.circle(point(2.0, 8.0), 2.0)])) == 50
}

fn is_inside(oval: Oval, spot: Point) -> Bool {
  (dx, dy) = (spot.x - oval.center.x, spot.y - oval.center.y)
  (cos, sin) = (oval.angle.cos(), oval.angle.sin())
  ((dx * cos + dy * sin) / oval.radii.x).hypot((dy * cos - dx * sin) / oval.radii.y) < 1.0
}

// A slow model, which solves no equations. It inches a speck of light along, and knows the mirror
// as the points that are as far from the focus as from a line behind the dish.
fn speck_lands(ray: Ray, dish: Dish, shade: Oval) -> Bool {
  axis = point(-dish.angle.sin(), dish.angle.cos())
  focus = dish.pivot + axis * 1.5
  potato = Oval { center: focus, radii: point(0.37, 0.28), angle: dish.angle + dish.spin }
  near_potato = Oval { ..potato, radii: point(0.375, 0.285) }
  var spot = ray.at(50.0), heading = copy ray.heading, has_bounced = false, was_in_bowl = true
  var step = 0.004, gone = 0.0
  while gone < 14.0 {
    spot += heading * step
    gone += step
    if is_inside(potato, spot) { return has_bounced }
    if is_inside(shade, spot) { return false }

    depth = (spot - dish.pivot).dot(axis) + 1.5 - (spot - focus).length()
    is_in_bowl = depth > 0.0
    if is_in_bowl != was_in_bowl and (spot - dish.pivot).cross(axis).abs() <= 1.7 {
      if is_in_bowl { return false }
      spot -= heading * step
      normal = ((focus - spot).normalize_or_zero() + axis).normalize_or_zero()
      heading -= normal * (2.0 * heading.dot(normal))
      has_bounced = true
    } else {
      was_in_bowl = is_in_bowl
    }

    // The mirror brings neighboring rays together, so they may all miss the potato by a hair.
    step = if depth.abs() < 0.01 or is_inside(near_potato, spot) { 0.00001 } else { 0.004 }
  }

  false
}

test "rays land just where a speck of light would" (
  sun: i8,
  error: i8,
  spin: u8,
  tree_x: i8,
  which: u8,
) {
  angle = F64(sun) / 180.0
  dish = Dish { pivot: point(3.0, 1.0), angle: angle + F64(error) / 450.0, spin: F64(spin) }
  tree = Oval {
    center: point(3.0 + F64(tree_x % 50) / 8.0, 6.0),
    radii: point(0.9, 0.4),
    angle: 0.5,
  }

  ray = sun_rays(dish.pivot, angle)[Int(which) % ray_count]

  // The model moves in steps, so it can't judge a ray that grazes an edge. There, a ray just to
  // one side disagrees with it.
  [left, lands, right] = [-0.012, 0.0, 0.012].map(
    dx => speck_lands(Ray { ..ray, from: ray.from + point(dx, 0.0) }, dish, tree)
  ) else panic("there are three")
  if left == lands and right == lands {
    expect (follow(ray, dish, [tree]) is :landed(_, _, _)) == lands
  }
}

test "a ray lands through a slit between the rim of the dish and a tree's shade" {
  sun = 11.0 / 180.0
  dish = Dish { pivot: point(3.0, 1.0), angle: sun - 32.0 / 450.0 }
  tree = Oval { center: point(1.875, 6.0), radii: point(0.9, 0.4), angle: 0.5 }
  middle = sun_rays(dish.pivot, sun)[1]
  for (dx, lands) in [(-0.012, false), (0.0, true), (0.012, false)] {
    ray = Ray { ..middle, from: middle.from + point(dx, 0.0) }
    expect speck_lands(ray, dish, tree) == lands
    expect (follow(ray, dish, [tree]) is :landed(_, _, _)) == lands
  }
}

test "a reflection that misses the potato by a tenth of a millimeter doesn't land" {
  sun = 114.0 / 180.0
  dish = Dish { pivot: point(3.0, 1.0), angle: sun - 84.0 / 450.0, spin: 42.0 }
  tree = Oval { center: point(3.0, 6.0), radii: point(0.9, 0.4), angle: 0.5 }
  ray = sun_rays(dish.pivot, sun)[15]
  expect follow(ray, dish, [tree]) is :strayed(_) and not speck_lands(ray, dish, tree)
}

// Far off the sun, a reflection can strike the mirror again. The model follows it, and `follow`
// doesn't.
test "no ray lands from far off the sun, not even by a second bounce" {
  set_time_limit(2m)
  distant_tree = Oval.circle(point(90.0, 0.0), 1.0)
  for degrees in 20..=140 by 5 {
    dish = Dish { ..upright, angle: F64(degrees).to_radians(), spin: F64(degrees) }
    for ray in sun_rays(dish.pivot, 0.0) {
      expect not speck_lands(ray, dish, distant_tree)
      expect follow(ray, dish, []) is not :landed(_, _, _)
    }
  }
}
