// Trees, clouds and windmills. Their outlines are the very ovals that the rays are traced against.
import browser
import ../rules/course { Course, Tree }
import ../rules/geometry { Oval, Point, point, turned }
import ./brush { Brush, scatter }
import ./colors { Colors }

const bark = "#6a4630"

pub fn paint_shade_casters(brush: Brush, course: Course, colors: Colors, seconds: F64) {
  for home in course.clouds { paint_cloud(brush, course.puffs_of(home, seconds)) }
  for windmill in course.windmills { paint_windmill(brush, course, windmill, seconds) }
  for tree in course.trees { paint_tree(brush, course, colors, tree) }
}

// Each shadow is a shaft through the air, so that the player can see it coming. They're filled as
// one path, or they'd be darker where they overlap.
pub fn paint_shadows(brush: Brush, shades: [Oval], sun: F64) {
  across = turned(point(1.0, 0.0), sun)
  down = turned(point(0.0, -30.0), sun)
  brush.pen.begin_path()
  for shade in shades {
    half = reach_toward(shade, across)
    (left, right) = (shade.center - half, shade.center + half)
    brush.trace([left, right, right + down, left + down])
  }

  brush.fill("#14224d33")
}

// The step from an oval's center to the point of its edge that's furthest in this direction.
fn reach_toward(oval: Oval, direction: Point) -> Point {
  on_circle = turned(direction, -oval.angle).times(oval.radii).normalize_or_zero()
  turned(on_circle.times(oval.radii), oval.angle)
}

// A smaller oval inside this one, toward the top.
fn highlight(oval: Oval, share: F64) -> Oval {
  Oval {
    ..oval,
    center: oval.center + point(0.0, oval.radii.y * (0.97 - share)),
    radii: oval.radii * share,
  }
}

fn paint_cloud(brush: Brush, puffs: [Oval]) {
  for puff in puffs { brush.oval(puff, "#cfd6ea") }
  for puff in puffs { brush.oval(highlight(puff, 0.88), "#fbfaff") }
}

fn paint_tree(brush: Brush, course: Course, colors: Colors, tree: Tree) {
  brush.at(course.above(tree.x, 0.0), 0.0, () => {
    brush.shape(
      [(-0.48, 0.0), (-0.24, 1.0), (-0.13, 6.2), (0.13, 6.2), (0.25, 1.0), (0.48, 0.0)],
      bark,
    )
    brush.line([(0.0, 4.0), (-0.7, 4.9), (-0.9, 6.2)], 0.17, bark)
    brush.line([(0.0, 4.5), (0.7, 5.2), (0.9, 6.2)], 0.15, bark)
    brush.blob(0.02, 2.6, 0.08, 0.16, "#47291a")
  })

  crown = course.crown_of(tree)
  for oval in crown { brush.oval(oval, colors.leaves[0]) }
  for i, oval in crown {
    brush.oval(highlight(oval, 0.82), colors.leaves[1])
    brush.oval(highlight(oval, 0.45), "{colors.leaves[2]}88")
    for j in 0..3 {
      apple = oval.center + turned(oval.radii * 0.45, F64(j) * 2.1 + 3.0 * scatter(i))
      brush.disc(apple.x, apple.y, 0.1, "#e4543c")
    }
  }
}

fn paint_windmill(brush: Brush, course: Course, windmill: F64, seconds: F64) {
  brush.at(course.above(windmill, 0.0), 0.0, () => {
    brush.shape([(-1.6, -0.6), (-0.85, 7.4), (0.85, 7.4), (1.6, -0.6)], "#b9765a")
    brush.shape([(-1.6, -0.6), (-0.85, 7.4), (-0.35, 7.4), (-0.7, -0.6)], "#a0604a")
    brush.shape([(-1.15, 7.3), (-0.7, 8.4), (0.0, 8.9), (0.7, 8.4), (1.15, 7.3)], "#54403f")
    for y in [3.2, 5.2] { brush.box(-0.2, y, 0.45, 0.7, "#54403f") }
    brush.box(-0.4, 0.0, 0.9, 1.8, "#54403f")
  })

  hub = course.hub_of(windmill)
  for sail in course.sails_of(windmill, seconds) {
    brush.oval(sail, "#fff6e0")
    brush.at(sail.center, sail.angle, () => {
      brush.line([(-1.8, 0.0), (1.25, 0.0)], 0.06, bark)
      for x in [-0.7, -0.25, 0.25, 0.7] { brush.line([(x, -0.3), (x, 0.3)], 0.03, bark) }
    })
  }

  brush.disc(hub.x, hub.y, 0.16, "#fff6e0")
}
