// Where a field's shade falls on a well-aimed dish. Tracing rays all the way along would take too
// long, so this looks down from the sun, and sees how much of the dish is hidden.
import ./cart { Cart }
import ./coach { dim_percent }
import ./course { Course }
import ./dish { half_width }
import ./geometry { Oval, point, turned }

const spacing = 0.25
const dish_samples = 50

// These are meters, either from the gate or across the sunlight.
pub data Stretch { from: F64, to: F64 }

pub fn tree_shade(course: Course) -> List<Stretch> {
  shaded_by(course, course.trees.map(tree => shadow_of(course.crown_of(tree), course.sun)))
}

// Everywhere that clouds or sails could shade. A cloud's round takes just over 25 seconds, and a
// sail's much less.
pub fn moving_shade(course: Course) -> List<Stretch> {
  times = List.filled_by(126, i => F64(i) / 5.0)
  sweeps = course.clouds.map(home => times.flat_map(time => course.puffs_of(home, time)))
    + course.windmills.map(mill => times.flat_map(time => course.sails_of(mill, time)))
  shaded_by(course, sweeps.map(ovals => shadow_of(ovals, course.sun)))
}

// The ovals overlap, so they cast one shadow.
fn shadow_of(ovals: [Oval], sun: F64) -> Stretch {
  across = turned(point(1.0, 0.0), sun)
  var from = F64.max_value(), to = F64.min_value()
  for oval in ovals {
    reach = turned(across, -oval.angle).times(oval.radii).length()
    from = min(from, oval.center.dot(across) - reach)
    to = max(to, oval.center.dot(across) + reach)
  }

  Stretch { from, to }
}

fn is_shaded_at(x: F64, course: Course, shadows: [Stretch]) -> Bool {
  lean = Cart { x }.slope(course)
  middle = turned(Cart { x, lean }.dish(course).pivot, -course.sun).x
  var sunny = 0
  for i in 0..dish_samples {
    spot = middle + half_width * (F64(2 * i + 1) / F64(dish_samples) - 1.0)
    if not shadows.any(shadow => shadow.from < spot < shadow.to) { sunny += 1 }
  }

  // A tie counts as shade, since the potato hides the middle of what's left, and Sun reads lower.
  sunny * 100 <= dim_percent * dish_samples
}

fn shaded_by(course: Course, shadows: [Stretch]) -> List<Stretch> {
  var stretches = List<Stretch>()
  for i in 0..(course.length() / spacing).to_int_clamped() {
    (from, to) = (F64(i) * spacing, F64(i + 1) * spacing)
    if not is_shaded_at(from + spacing / 2.0, course, shadows) { continue }
    if stretches.last()?.to == from {
      stretches[stretches.size - 1].to = to
    } else {
      stretches.push(Stretch { from, to })
    }
  }

  stretches
}
