// Where a cart stood on each frame of a drive. Replaying the controls instead would go astray at
// another frame rate.
import json { Json }
import ./cart { Cart }

pub const longest_trail_ms = 300_000

// This keeps every frame of an ordinary screen, and stops a quicker one from filling the storage.
const least_gap_ms = 15

// The clock, the distance in centimeters, and the lean and the tilt in thousandths of a radian.
// There are thousands of these, so they're saved without names.
type Pose = (Int, Int, Int, Int)

pub type Trail { poses: List<Pose> }
  claim @poses.size >= 1 and @poses[0].0 == 0
  claim every i in 1..@poses.size { @poses[i - 1].0 < @poses[i].0 <= longest_trail_ms }

pub Trail is Json

pub fn Trail.new() -> Trail { Trail { poses: [(0, 0, 0, 0)] } }

pub fn Trail.end_ms(self) -> Int { @poses[@poses.size - 1].0 }

fn rounded(value: F64, scale: F64) -> Int { (value * scale).round().to_int_clamped() }

// Until the clock starts, each call replaces the last, so the trail begins with the dish lined up.
pub fn Trail.note(edit self, ms: Int, cart: Cart) {
  require ms >= @end_ms()
  claim @end_ms() == if ms <= longest_trail_ms { ms } else { old @end_ms() }

  if ms > longest_trail_ms { return }
  pose = (ms, rounded(cart.x, 100.0), rounded(cart.lean, 1000.0), rounded(cart.tilt, 1000.0))
  last = @poses.size - 1
  if ms == @end_ms() or (last > 0 and @end_ms() - @poses[last - 1].0 < least_gap_ms) {
    @poses[last] = pose
  } else {
    @poses.push(pose)
  }
}

fn between(from: Int, to: Int, share: F64) -> F64 { F64(from) + (F64(to) - F64(from)) * share }

// After the trail's end, the cart stays where it was.
pub fn Trail.cart_at(self, ms: Int) -> Cart {
  require ms >= 0

  next = @poses.partition_point(pose => pose.0 <= ms)
  (from, to) = (@poses[next - 1], @poses[min(next, @poses.size - 1)])
  share = if from.0 == to.0 { 0.0 } else { F64(ms - from.0) / F64(to.0 - from.0) }
  x = between(from.1, to.1, share) / 100.0
  Cart {
    x,
    rolled: x,
    lean: between(from.2, to.2, share) / 1000.0,
    tilt: between(from.3, to.3, share) / 1000.0,
  }
}
