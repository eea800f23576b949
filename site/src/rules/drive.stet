// One drive, from the gate to the table. This is where the cart, the light and the potato meet.
import ./cart { Cart, Control }
import ./course { Course }
import ./dish { Dish }
import ./geometry { Oval }
import ./potato { Potato, Step, ray_heat_per_ms, stays_cooked, total_heat }
import ./sunlight { Beam, gives_heat, lit_patches, shine, sun_rays }

pub const leg_length = 2.0
const longest_step = 20

// What happened on two meters of the course. `light` is rays times milliseconds.
pub data Leg { light: Int = 0, has_scorched: Bool = false }

pub type Drive {
  pub readonly course: Course,
  pub readonly cart: Cart = Cart {},
  pub readonly potato: Potato = Potato(),
  pub readonly beams: List<Beam> = [],
  pub readonly legs: List<Leg>,
  pub readonly ms: Int = 0,
}
  claim every method { stays_cooked(old @potato, @potato) }

  // Nothing but a step can warm the potato.
  claim every method except [step, advance] { @potato == old @potato }

pub fn Drive.new(course: Course) -> Drive {
  legs = List.filled((course.length() / leg_length).to_int_clamped(1), Leg {})
  var drive = Drive { course, legs }
  drive.beams = shine(course.sun, drive.dish(), drive.shades())
  drive
}

pub fn Drive.seconds(self) -> F64 { F64(@ms) / 1000.0 }
pub fn Drive.dish(self) -> Dish { @cart.dish(@course) }
pub fn Drive.shades(self) -> List<Oval> { @course.shades_at(@seconds()) }
pub fn Drive.has_started(self) -> Bool { @ms > 0 }
pub fn Drive.has_arrived(self) -> Bool { @cart.x >= @course.length() }

// How far the dish would have to turn to the left to face the sun.
pub fn Drive.aim_error(self) -> F64 { @course.sun - (@cart.lean + @cart.tilt) }

pub fn Drive.tilt_by(edit self, angle: F64) { @cart.tilt_by(angle) }

pub fn Drive.advance(edit self, held: [Control], ms: Int) {
  var left = ms
  while left > 0 and not @has_arrived() {
    @step(held, min(left, longest_step))
    left -= longest_step
  }
}

spec fn heating_rays(drive: Drive) -> Int {
  sun_rays(drive.dish().pivot, drive.course.sun)
    .count(ray => gives_heat(ray, drive.dish(), drive.shades()))
}

fn Drive.step(edit self, held: [Control], ms: Step) {
  // The potato gains no more heat than is brought by the rays that the brief allows.
  claim total_heat(@potato.patches)
    <= total_heat(old @potato.patches) + heating_rays(self) * ray_heat_per_ms * ms

  // The player can line the dish up at leisure, since time stands still until they pull away.
  if @has_started() or held.has(:go) { @ms += ms }
  @cart.advance(@course, held, F64(ms) / 1000.0)
  @beams = shine(@course.sun, @dish(), @shades())
  if not @has_started() { return }

  lit = lit_patches(@beams)
  @potato.bake(lit, ms)
  is_scorching = @potato.is_scorching()
  edit leg = @legs[(@cart.x / leg_length).to_int_clamped(0, @legs.size - 1)]
  leg.light += lit.size * ms
  if is_scorching { leg.has_scorched = true }
}
