// The drivers and results that tests share. Nothing here needs a page.
import json
import ./cart { Control }
import ./coach { hint_for }
import ./drive { Drive }
import ./farm { Field }
import ./ghost { Ghost }
import ./records { Lunch }
import ./trail { Trail }
import ./verdict { Tally }

// The patches that aren't done or burnt are raw.
pub fn lunch(done: Int, ms: Int, burnt: Int = 0) -> Lunch {
  counts = json.fill(`{"raw":?,"done":?,"burnt":?}`, 100 - done - burnt, done, burnt)
  Lunch { tally: json.decode<Tally>(counts), ms }
}

pub fn lunch_from(drive: Drive) -> Lunch {
  Lunch { tally: Tally.of_potato(drive.potato), ms: drive.ms }
}

pub type Driver =
  // Lines up at the gate, and then holds Go unless the coach objects.
  | racer(Field)
  // Races on from `tilted_in_garden`, without waiting to line up any better.
  | gardener
  // Drives as the gardener does, but brakes from 25 s to 27 s, which scorches the potato.
  | staller
  // Lines up, keeps to a pace and hurries through the shade. It seldom looks, and so needs few key
  // presses, which are what make a page test slow.
  | cruiser(pace: F64, look_ms: Int)

pub fn cruiser(pace: F64, look_ms: Int = 400) -> Driver { :cruiser(pace, look_ms) }

pub fn at_gate(field: Field) -> Drive { Drive(field.course()) }

pub fn tilted_in_garden() -> Drive {
  var drive = at_gate(:garden)
  drive.advance([:tilt_right], 300)
  drive
}

// How long the driver holds its controls before it looks again.
pub fn Driver.look_ms(self) -> Int {
  match self {
    :racer(_) => 40
    :gardener | :staller => 100
    :cruiser(_, look_ms) => look_ms
  }
}

// A cruiser allows just over half of what one look's tilting turns, or it would swing to and fro.
fn Driver.aim(self, drive: Drive) -> List<Control> {
  close_enough = if self is :cruiser(_, look_ms) { F64(look_ms) * 0.00041 } else { 0.03 }
  if drive.aim_error().abs() <= close_enough { return [] }
  [if drive.aim_error() > 0.0 { :tilt_left } else { :tilt_right }]
}

fn go_unless_told_off(drive: Drive, field: Field) -> List<Control> {
  [if hint_for(drive, field.pace) is :a_bit_fast | :rushing { :brake } else { :go }]
}

fn keep_to_pace(drive: Drive, pace: F64) -> List<Control> {
  should_hurry = hint_for(drive, pace) is :shaded | :cooked | :overcooking
  if drive.cart.speed < pace or should_hurry { return [:go] }
  if drive.cart.speed > pace + 1.0 { [:brake] } else { [] }
}

pub fn Driver.controls(self, drive: Drive) -> List<Control> {
  tilts = @aim(drive)
  lines_up_first = self is :racer(_) | :cruiser(_, _)
  if lines_up_first and not drive.has_started() and not tilts.is_empty() { return tilts }
  pedals: List<Control> = match self {
    :racer(field) => go_unless_told_off(drive, field)
    :staller if 25_000 <= drive.ms < 27_000 => [:brake]
    :gardener | :staller => go_unless_told_off(drive, :garden)
    :cruiser(pace, _) => keep_to_pace(drive, pace)
  }

  tilts + pedals
}

pub fn is_over(drive: Drive, until_ms: Int?) -> Bool {
  drive.has_arrived() or (until_ms is some(ms) and drive.ms >= ms)
}

// Drives to the table, or until the clock says `until_ms`.
pub fn drive_on(edit drive: Drive, driver: Driver, until_ms: Int? = none) {
  while not is_over(drive, until_ms) { drive.advance(driver.controls(drive), driver.look_ms()) }
}

pub fn ghost_of(field: Field, driver: Driver) -> Ghost {
  var drive = at_gate(field), trail = Trail()
  while not drive.has_arrived() {
    drive.advance(driver.controls(drive), driver.look_ms())
    trail.note(drive.ms, drive.cart)
  }

  Ghost.of(lunch_from(drive), trail) else panic("this driver earns no ghost")
}

pub fn gold_ghost(field: Field) -> Ghost { ghost_of(field, :racer(field)) }

// What's saved for one field. A test can put damaged text in its place.
pub fn saved_best(best: Lunch) -> Text {
  json.fill(
    `{"tally":{"raw":?,"done":?,"burnt":?},"ms":?}`,
    best.tally.raw,
    best.tally.done,
    best.tally.burnt,
    best.ms,
  )
}

// A saved list, with each field's text under its name. records.tests pins this form.
pub fn saved_bests(entries: [(Field, Text)]) -> Text {
  members = entries.map(((field, text)) => "\"{field.name}\":{text}")
  "\{\"bests\":\{{members.join(",")}}}"
}
