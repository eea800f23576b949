// The one thing that the player most needs to hear just now.
import ./drive { Drive }
import ./potato { scorching_heat }
import ./sunlight { light_percent }

// With Sun under this, the dish is either badly aimed or in the shade.
pub const dim_percent = 70

// Within this many radians of the sun, any light that's missing has been shaded.
const well_aimed = 0.1

// The Pace gauge's green band reaches this many meters a second to either side of the marked pace.
pub const pace_margin = 0.4

// More than this many meters a second over the marked pace is too fast to cook.
const rushing_margin = 1.0

// Under this many meters a second, the spit has as good as stopped.
const least_rolling_speed = 0.2

pub table Hint | is_urgent: Bool | words: Str {
  scorching    | true            | "It's scorching! Speed up, or tilt away."
  tilt_left    | false           | "← Tilt left to face the sun"
  tilt_right   | false           | "Tilt right to face the sun →"
  pull_away    | false           | "Lined up. Press Go to start cooking."
  overcooking  | true            | "Cooked! Tilt away, or it will burn."
  cooked       | false           | "Cooked! Race for the table."
  shaded       | false           | "In the shade. Hurry through!"
  rushing      | true            | "Too fast to cook. Ease off."
  a_bit_fast   | false           | "A bit fast. Ease back to the green."
  stopped      | true            | "The spit has stopped. Keep rolling!"
  sizzling     | false           | "Sizzling. Tap Go to hold a steady pace."
}

pub fn hint_for(drive: Drive, pace: F64) -> Hint {
  // It never sends the player to the table with a raw patch, and warns of any charring.
  spec has_raw = any patch in drive.potato.patches { patch.doneness() == :raw }
  spec is_charring = any patch in drive.potato.patches { patch.heat > scorching_heat }
  claim (result is :overcooking | :cooked) == not has_raw
  claim (result == :scorching) == (has_raw and is_charring)

  // No patch ever chars behind a calm hint.
  claim if is_charring { result.is_urgent }

  // It never praises a speed past the green band, or objects to one within it or in the shade.
  // These claims give their own figures, so that they check the constants too.
  spec is_past_the_band = drive.cart.speed > pace + 0.4
  spec is_in_the_sun = light_percent(drive.beams) >= 70
  claim if result == :sizzling { not is_past_the_band }
  claim if result is :rushing | :a_bit_fast { is_past_the_band and is_in_the_sun }

  // Once under way in the sun, it does object, unless the potato is cooked or charring.
  claim if drive.has_started()
      and is_in_the_sun
      and is_past_the_band
      and has_raw
      and not is_charring {
    result == if drive.cart.speed > pace + 1.0 { Hint.rushing } else { Hint.a_bit_fast }
  }

  is_dim = light_percent(drive.beams) < dim_percent
  if drive.potato.patches.all(patch => patch.doneness() != :raw) {
    // The light counts too, or the hint would flash while the heat hovers about the mark.
    is_at_risk = drive.potato.is_scorching() or light_percent(drive.beams) > 0
    return if is_at_risk { :overcooking } else { :cooked }
  }

  if drive.potato.is_scorching() { return :scorching }
  if is_dim and drive.aim_error() > well_aimed { return :tilt_left }
  if is_dim and drive.aim_error() < -well_aimed { return :tilt_right }
  if not drive.has_started() { return :pull_away }
  if is_dim { return :shaded }
  if drive.cart.speed > pace + rushing_margin { return :rushing }
  if drive.cart.speed > pace + pace_margin { return :a_bit_fast }
  if drive.cart.speed < least_rolling_speed { :stopped } else { :sizzling }
}
