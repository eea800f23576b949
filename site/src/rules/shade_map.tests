import ./farm { Field }
import ./sunlight { light_percent, shine }

fn is_about(stretch: Stretch, from: F64, to: F64) -> Bool {
  stretch.from.is_near(from, 0.6) and stretch.to.is_near(to, 0.6)
}

test "the garden has one stretch of shade, and a low sun throws a long one short of its tree" {
  garden = tree_shade(Field.garden.course())
  expect garden.size == 1 and is_about(garden[0], 49.0, 55.0)
  expect moving_shade(Field.garden.course()).is_empty()
  expect is_about(tree_shade(Field.sunset.course())[0], 9.0, 17.0)
}

// This traces the rays that cook.
fn is_dim(course: Course, x: F64, shades: [Oval]) -> Bool {
  lean = (course.ground_at(x + 1.1) - course.ground_at(x - 1.1)).atan2(2.2)
  light_percent(shine(course.sun, Cart { x, lean, tilt: course.sun - lean }.dish(course), shades))
    < 70
}

fn expect_marked_just_where_dim(course: Course, marks: [Stretch], is_dim_at: fn(F64) -> Bool) {
  for half_meters in 1..(course.length() * 2.0).to_int_clamped() {
    x = F64(half_meters) / 2.0
    if marks.any(mark => x.is_near(mark.from, 0.5) or x.is_near(mark.to, 0.5)) { continue }
    expect (x, marks.any(mark => mark.from < x < mark.to)) == (x, is_dim_at(x))
  }
}

test "trees are marked just where they take Sun under 70%, to within half a meter" {
  set_time_limit(2m)
  course = each(Field.garden, :orchard, :meadow, :mill, :sunset).course()
  leaves = course.trees.flat_map(tree => course.crown_of(tree))
  expect_marked_just_where_dim(course, tree_shade(course), x => is_dim(course, x, leaves))
}

test "clouds and sails are marked just where they ever do, to within half a meter" {
  set_time_limit(2m)
  course = Course { ..each(Field.mill, :sunset).course(), trees: [] }
  skies = List.filled_by(60, i => course.shades_at(F64(i) * 0.43))
  expect_marked_just_where_dim(
    course,
    moving_shade(course),
    x => skies.any(sky => is_dim(course, x, sky)),
  )
}
