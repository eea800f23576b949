// One drive, from the gate to the table. This is where the cart, the light and the potato meet.
import ./cart { Cart, Control, most_tilt, top_speed }
import ./course { Course }
import ./dish { Dish }
import ./geometry { Oval }
import ./potato {
  Potato, Step, cooks_only_where_hot, is_splashed, is_untouched, ray_heat_per_ms, stays_cooked,
  total_heat,
}
import ./sunlight { Beam, gives_heat, lit_patches, shine, sun_rays }

pub const leg_length = 2.0
const longest_step = 20
const spray_ms = 800

// What happened on two meters of the course. `light` is rays times milliseconds.
pub data Leg { light: Int = 0, has_scorched: Bool = false }

// One step of a drive, as proofs remember it: where it left the cart, what the clock then said, and
// how long it took.
data Exposure { cart: Cart, clock: Int, ms: Size }

pub type Drive {
  pub readonly course: Course,
  pub readonly cart: Cart = Cart {},
  pub readonly potato: Potato = Potato(),
  pub readonly beams: List<Beam> = [],
  pub readonly legs: List<Leg>,
  pub readonly ms: Int = 0,
  pub readonly splashed_at_ms: Int? = none,
  exposures: ProofOnly<List<Exposure>> = proof_only([]),
}
  claim every method { stays_cooked(old @potato, @potato) }

  // No method adds more heat than the rays brought while it ran.
  claim every method {
    total_heat(@potato.patches) - total_heat(old @potato.patches)
      <= (sunshine(@course, @exposures) - sunshine(@course, old @exposures)) * ray_heat_per_ms
  }

  // A potato that no ray has reached is stone cold, and hasn't begun to cook.
  claim sunshine(@course, @exposures) >= 0
  claim if sunshine(@course, @exposures) == 0 { is_untouched(@potato) }

  // Sunshine is only counted while the clock runs, and on the course that the drive began on.
  claim @ms == @exposures.sum(exposure => exposure.ms)
  claim every method { identical(@course, old @course) }

  // No key or drag takes the dish past its stops, or the cart's speed below zero or past its top.
  // clearance.tests relies on these, which say `not` since a NaN fails every comparison.
  claim not (@cart.tilt < -most_tilt or @cart.tilt > most_tilt)
  claim not (@cart.speed < 0.0 or @cart.speed > top_speed)

  // Only the passing of time and the splash change the potato.
  claim every method except [step, advance, splash] { @potato == old @potato }

  // Nothing else uses the splash up, and nothing brings it back.
  claim every method except [splash] { @splashed_at_ms == old @splashed_at_ms }
  claim every method {
    old @splashed_at_ms is none or @splashed_at_ms == old @splashed_at_ms
  }

pub fn Drive.new(course: Course) -> Drive {
  claim result.potato == Potato() and result.ms == 0 and result.splashed_at_ms is none

  legs = List.filled((course.length() / leg_length).to_int_clamped(1), Leg {})
  var drive = Drive { course, legs }
  drive.beams = shine(course.sun, drive.dish(), drive.shades())
  drive
}

pub fn Drive.seconds(self) -> F64 { F64(@ms) / 1000.0 }
pub fn Drive.dish(self) -> Dish { @cart.dish(@course) }
pub fn Drive.shades(self) -> List<Oval> { @course.shades_at(@seconds()) }
pub fn Drive.has_started(self) -> Bool { @ms > 0 }
pub fn Drive.has_arrived(self) -> Bool { @cart.x >= @course.length() }

// How far the dish would have to turn to the left to face the sun.
pub fn Drive.aim_error(self) -> F64 { @course.sun - (@cart.lean + @cart.tilt) }

pub fn Drive.tilt_by(edit self, angle: F64) { @cart.tilt_by(angle) }

pub fn Drive.can_splash(self) -> Bool {
  claim result == (@ms > 0 and not (@cart.x >= @course.length()) and @splashed_at_ms is none)

  @has_started() and not @has_arrived() and @splashed_at_ms is none
}

pub fn Drive.splash(edit self) {
  claim if old @can_splash() {
    is_splashed(old @potato, @potato) and @splashed_at_ms == @ms
  } else {
    identical(self, old self)
  }

  // It never moves the cart, the dish, the light or the clock.
  claim identical(self, Drive { ..old self, potato: @potato, splashed_at_ms: @splashed_at_ms })

  if not @can_splash() { return }
  @potato.splash()
  @splashed_at_ms = @ms
}

// How far through the splash's spray the clock is, from 0 to 1, for as long as the spray lasts.
pub fn Drive.spray_age(self) -> F64? {
  since = @ms - try @splashed_at_ms
  if since < spray_ms { F64(since) / F64(spray_ms) } else { none }
}

pub fn Drive.advance(edit self, held: [Control], ms: Int) {
  // From the gate to the table, the clock keeps up with the time that's passed, and never gains.
  spec is_under_way = old @ms > 0 or held.has(:go)
  claim old @ms <= @ms <= old @ms + max(ms, 0)
  claim if is_under_way and not @has_arrived() { @ms == old @ms + max(ms, 0) }

  // Nothing cooks before that, or after it.
  claim if not is_under_way { @ms == old @ms and @potato == old @potato }
  claim if old @has_arrived() { identical(self, old self) }

  var left = ms
  while left > 0 and not @has_arrived() {
    invariant if is_under_way { @ms + max(left, 0) == old @ms + max(ms, 0) }

    @step(held, min(left, longest_step))
    left -= longest_step
  }
}

// This doesn't call `Drive.dish` or `Drive.shades`, so that a slip in them can't change the claims
// too.
spec fn heating_rays(course: Course, cart: Cart, clock: Int) -> Int {
  dish = cart.dish(course)
  shades = course.shades_at(F64(clock) / 1000.0)
  sun_rays(dish.pivot, course.sun).count(ray => gives_heat(ray, dish, shades))
}

// The rays that the brief allows to give heat, times the milliseconds that they shone for.
spec fn sunshine(course: Course, exposures: [Exposure]) -> Int {
  exposures.sum(exposure => heating_rays(course, exposure.cart, exposure.clock) * exposure.ms)
}

fn Drive.step(edit self, held: [Control], ms: Step) {
  // The potato gains no more heat than is brought by the rays that the brief allows.
  claim total_heat(@potato.patches)
    <= total_heat(old @potato.patches) + heating_rays(@course, @cart, @ms) * ray_heat_per_ms * ms

  // Whatever a step calls, a patch has to be hot to cook or to char.
  claim cooks_only_where_hot(old @potato, @potato)

  // What's drawn is what cooks.
  claim identical(
    @beams,
    shine(@course.sun, @cart.dish(@course), @course.shades_at(F64(@ms) / 1000.0)),
  )
  claim if @ms > 0 {
    Potato.bake.calls.size == 1 and Potato.bake(lit: lit_patches(@beams), ms: ms) called
  }

  claim identical(
    @exposures,
    old @exposures + [Exposure { cart: @cart, clock: @ms, ms: @ms - old @ms }],
  )

  // The player can line the dish up at leisure, since time stands still until they pull away.
  if @has_started() or held.has(:go) { @ms += ms }
  @cart.advance(@course, held, F64(ms) / 1000.0)
  @exposures = proof_only(@exposures + [Exposure { cart: @cart, clock: @ms, ms: @ms - old @ms }])
  @beams = shine(@course.sun, @dish(), @shades())
  if not @has_started() { return }

  lit = lit_patches(@beams)
  @potato.bake(lit, ms)
  is_scorching = @potato.is_scorching()
  edit leg = @legs[(@cart.x / leg_length).to_int_clamped(0, @legs.size - 1)]
  leg.light += lit.size * ms
  if is_scorching { leg.has_scorched = true }
}
