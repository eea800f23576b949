import ./cart { Control }
import ./chauffeur { controls_for }
import ./drivers { drive_on }
import ./farm { Field }
import ./verdict { Tally }

test "a good drive hears each hint in its turn" {
  var drive = Drive(Field.garden.course()), heard = List<Hint>()
  while not drive.has_arrived() {
    hint = hint_for(drive, 2.3)
    if heard.last() != hint { heard.push(hint) }
    drive.advance(controls_for(drive, 2.3), 40)
  }

  expect heard == [:tilt_right, :pull_away, :stopped, :sizzling, :shaded, :sizzling, :overcooking]
}

test "doing as the first hint says finds the sun in every field" {
  for field in Field.all {
    var drive = Drive(field.course())
    for _ in 0..100 {
      match hint_for(drive, field.pace) {
        :tilt_left => drive.advance([:tilt_left], 100)
        :tilt_right => drive.advance([:tilt_right], 100)
        else => break
      }
    }

    expect hint_for(drive, field.pace) == :pull_away and light_percent(drive.beams) >= 70
  }
}

test "a cooked potato that's still in the sun isn't left to burn without a warning" {
  // This is the slow edge of the garden's green band.
  var drive = Drive(Field.garden.course())
  while drive.potato.patches.all(patch => patch.doneness() != :burnt) {
    expect not drive.has_arrived()
    drive.advance(controls_for(drive, 1.9), 40)
  }

  hint = hint_for(drive, 2.3)
  expect hint.is_urgent and hint.words.contains("burn")
}

test "tilting away when the coach says to gives a perfect potato, all across the green band" {
  set_time_limit(2m)
  for field in Field.all {
    for margin in [-0.4, 0.0, 0.4] {
      var drive = Drive(field.course())
      while not drive.has_arrived() {
        held: List<Control> = match hint_for(drive, field.pace) {
          :overcooking => [:tilt_left]
          :cooked => [:go]
          else => controls_for(drive, field.pace + margin)
        }

        drive.advance(held, 40)
      }

      expect Tally.of_potato(drive.potato).verdict() == :perfect
    }
  }
}

test "aiming well, and braking only when the coach objects, gives a perfect potato in every field" {
  set_time_limit(2m)
  for field in Field.all {
    var drive = Drive(field.course())
    drive_on(edit drive, :racer(field))
    expect Tally.of_potato(drive.potato).verdict().stars == 3
  }
}

// The hint in the garden, well aimed, when the cart is `excess` meters a second over the pace.
fn hint_at(x: F64, excess: F64) -> Hint {
  var drive = Drive(Field.garden.course())
  while drive.cart.x < x { drive.advance(controls_for(drive, 3.0), 40) }
  hint_for(drive, drive.cart.speed - excess)
}

// The tree shades the dish at 52 m.
test hint_at {
  5.0, -1.0  => :sizzling
  5.0, 0.39  => :sizzling
  5.0, 0.41  => :a_bit_fast
  5.0, 1.0   => :a_bit_fast
  5.0, 1.01  => :rushing
  52.0, -1.0 => :shaded
  52.0, 0.41 => :shaded
  52.0, 1.01 => :shaded
}

test "a cart that has stopped in the shade is told to hurry through" {
  var drive = Drive(Field.garden.course())
  while drive.cart.x < 51.0 { drive.advance(controls_for(drive, 3.0), 40) }
  drive.advance([:brake], 1000)
  expect drive.cart.speed == 0.0 and hint_for(drive, 2.3) == :shaded
}
