// A driver who has only the player's four controls. It shows the game off on the first screen, and
// the tests use it to check that every field can be won.
import ./cart { Control }
import ./drive { Drive }

const close_enough = 0.03

// The longest frame tilts the dish by 0.08, so it could swing past a narrower mark for ever.
const close_enough_to_start = 0.05

pub fn controls_for(drive: Drive, pace: F64) -> List<Control> {
  var held = List<Control>()
  if drive.aim_error() > close_enough { held.push(:tilt_left) }
  if drive.aim_error() < -close_enough { held.push(:tilt_right) }
  is_lining_up = not drive.has_started() and drive.aim_error().abs() > close_enough_to_start
  if drive.cart.speed < pace and not is_lining_up { held.push(:go) }
  if drive.cart.speed > pace + 0.3 { held.push(:brake) }
  held
}
