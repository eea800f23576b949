// Drivers and results that the tests of racing share.
import json
import ./cart { Control }
import ./coach { hint_for }
import ./drive { Drive }
import ./farm { Field }
import ./ghost { Ghost }
import ./records { Lunch }
import ./trail { Trail }
import ./verdict { Tally }

// The patches that aren't done or burnt are raw.
pub fn lunch(done: Int, ms: Int, burnt: Int = 0) -> Lunch {
  counts = json.fill(`{"raw":?,"done":?,"burnt":?}`, 100 - done - burnt, done, burnt)
  Lunch { tally: json.decode<Tally>(counts), ms }
}

pub fn lunch_from(drive: Drive) -> Lunch {
  Lunch { tally: Tally.of_potato(drive.potato), ms: drive.ms }
}

// This driver lines up, and then holds Go unless the coach objects.
pub fn racer_controls(drive: Drive, field: Field) -> List<Control> {
  var held = List<Control>()
  if drive.aim_error() > 0.03 { held.push(:tilt_left) }
  if drive.aim_error() < -0.03 { held.push(:tilt_right) }
  if not drive.has_started() and not held.is_empty() { return held }
  held.push(if hint_for(drive, field.pace) is :a_bit_fast | :rushing { :brake } else { :go })
  held
}

pub fn tilted_in_garden() -> Drive {
  var drive = Drive(Field.garden.course())
  drive.advance([:tilt_right], 300)
  drive
}

// This one races on from there without lining up any more. To stall is to brake from 25 s to 27 s.
pub fn gardener_controls(drive: Drive, stalls: Bool) -> List<Control> {
  var held = List<Control>()
  if drive.aim_error() > 0.03 { held.push(:tilt_left) }
  if drive.aim_error() < -0.03 { held.push(:tilt_right) }
  is_too_fast = hint_for(drive, Field.garden.pace) is :a_bit_fast | :rushing
  held.push(if is_too_fast or (stalls and 25_000 <= drive.ms < 27_000) { :brake } else { :go })
  held
}

// This one keeps to a pace but hurries through the shade, and looks only every `look_ms`. That
// takes few key presses, which are what make a page test slow.
pub fn cruiser_controls(drive: Drive, pace: F64, look_ms: Int) -> List<Control> {
  var held = List<Control>()
  half_a_turn = F64(look_ms) * 0.00041
  if drive.aim_error() > half_a_turn { held.push(:tilt_left) }
  if drive.aim_error() < -half_a_turn { held.push(:tilt_right) }
  if not drive.has_started() and not held.is_empty() { return held }
  if drive.cart.speed < pace or hint_for(drive, pace) is :shaded | :cooked | :overcooking {
    held.push(:go)
  } else if drive.cart.speed > pace + 1.0 {
    held.push(:brake)
  }

  held
}

// Drives a whole field without a page.
pub fn ghost_of(field: Field, look_ms: Int, driver: fn(Drive) -> List<Control>) -> Ghost {
  var drive = Drive(field.course()), trail = Trail()
  while not drive.has_arrived() {
    drive.advance(driver(drive), look_ms)
    trail.note(drive.ms, drive.cart)
  }

  Ghost.of(lunch_from(drive), trail) else panic("this driver earns no ghost")
}

pub fn gold_ghost(field: Field) -> Ghost {
  ghost_of(field, 40, drive => racer_controls(drive, field))
}
