// The track, the fence behind it, and the crop in front.
import ../rules/course { Course, bump_reach }
import ./brush { Brush, scatter }
import ./camera { Camera }
import ./colors { Colors, Crop }

pub fn paint_fence(brush: Brush, camera: Camera, course: Course, colors: Colors) {
  posts = camera.stations(1.8)
  for height in [0.72, 1.05] {
    brush.line(posts.map(((_, x)) => (x, course.hill_at(x) + height)), 0.06, "#e6dabb")
  }

  for (i, x) in posts {
    y = course.hill_at(x)
    brush.line([(x, y), (x + 0.14 * scatter(i) - 0.07, y + 1.22)], 0.11, "#f1e7cc")
  }

  brush.shape(camera.below(0.4, x => course.hill_at(x) + 0.45), colors.grass[0])
}

pub fn paint_track(brush: Brush, camera: Camera, course: Course, colors: Colors) {
  brush.shape(camera.below(0.4, x => course.hill_at(x) + 0.16), colors.track)
  for (i, x) in camera.stations(0.7) {
    y = course.hill_at(x) + 0.08 - 0.34 * scatter(i)
    brush.blob(x, y, 0.04 + 0.07 * scatter(i + 9), 0.025, "#6b452033")
  }

  for bump in course.bumps {
    xs = List.filled_by(21, i => bump + bump_reach * (F64(i) / 10.0 - 1.0))
    foot = xs.reversed().map(x => (x, 1.5 * course.hill_at(x) - 0.5 * course.ground_at(x) - 0.04))
    brush.shape(xs.map(x => (x, course.ground_at(x))) + foot, "#7a5233")
    for x in [xs[6], xs[9], xs[13]] { brush.disc(x, course.ground_at(x) - 0.13, 0.04, "#9a6e48") }
  }
}

pub fn paint_foreground(brush: Brush, camera: Camera, course: Course, colors: Colors) {
  for row, color in colors.grass {
    depth = 0.36 + 1.1 * F64(row)
    brush.shape(camera.below(0.4, x => course.hill_at(x) - depth), color)
    for (i, x) in camera.stations(1.3 + 0.25 * F64(row)) {
      brush.at(course.above(x + scatter(i + row), -depth), 0.0, () => paint_tuft(brush, color))
      luck = scatter(i * 5 + row)
      brush.at(
        course.above(x, -depth - 0.6 - 0.25 * luck),
        0.4 * luck - 0.2,
        () => paint_plant(brush, colors.crop, luck),
      )
    }
  }
}

fn paint_tuft(brush: Brush, color: Str) {
  brush.shape(
    [
      (-0.12, -0.08), (-0.17, 0.16), (-0.04, 0.03), (0.0, 0.24), (0.05, 0.03), (0.18, 0.14),
      (0.12, -0.08),
    ],
    color,
  )
}

fn paint_plant(brush: Brush, crop: Crop, luck: F64) {
  match crop {
    :cabbages => {
      brush.blob(0.0, -0.08, 0.36, 0.09, "#1d3d1a33")
      for side in [-1.0, 1.0] {
        brush.blob(0.15 * side, 0.05, 0.2, 0.11, "#35783f", angle: 0.6 * side)
      }

      brush.disc(0.0, 0.11, 0.15, if luck < 0.25 { "#8e6aa6" } else { "#a2d078" })
      brush.blob(-0.05, 0.06, 0.13, 0.08, "#ffffff2b", angle: -0.8)
    }
    :daisies => for (x, y) in [(-0.16, 0.2), (0.1, 0.34)] {
      brush.line([(0.0, -0.05), (x, y)], 0.03, "#35702f")
      brush.disc(x, y, 0.09, if luck < 0.3 { "#e8543f" } else { "#fffdf2" })
      brush.disc(x, y, 0.035, "#f2b52e")
    }
    :wheat => for x in [-0.18, 0.0, 0.18] {
      brush.line([(x * 0.3, -0.1), (x, 0.3)], 0.025, "#f0d27a99")
      brush.blob(x * 1.2, 0.4, 0.045, 0.14, "#f5d987bb", angle: -2.0 * x)
    }
  }
}
