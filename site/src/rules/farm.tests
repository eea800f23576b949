import ./chauffeur { controls_for }
import ./dish { half_width, rise_at }
import ./drive { Drive }
import ./geometry { point, turned }
import ./patches { places }
import ./verdict { Tally }

fn drive_to(edit drive: Drive, x: F64, pace: F64) {
  while drive.cart.x < x { drive.advance(controls_for(drive, pace), 40) }
}

fn tally_at(field: Field, pace: F64) -> Tally {
  var drive = Drive(field.course())
  drive_to(edit drive, field.course().length(), pace)
  Tally.of_potato(drive.potato)
}

test "every field gives a perfect potato at its pace" {
  set_time_limit(2m)
  for field in Field.all { expect tally_at(field, field.pace).verdict() == :perfect }
}

test "either edge of the Pace gauge's green band earns at least two stars" {
  set_time_limit(2m)
  for field in Field.all {
    for margin in [-0.4, 0.4] {
      expect tally_at(field, field.pace + margin).verdict().stars >= 2
    }
  }
}

test "rushing leaves it raw, however good the aim" {
  set_time_limit(2m)
  for field in Field.all {
    tally = tally_at(field, 6.0)
    expect tally.verdict() == :raw and tally.raw >= 95
  }
}

test "stopping in the sun scorches one side" {
  var drive = Drive(Field.garden.course())
  drive_to(edit drive, 30.0, 2.3)
  drive.advance([:brake], 7000)
  drive_to(edit drive, 100.0, 2.6)

  var burnt_angles = List<F64>()
  for id, patch in drive.potato.patches {
    if patch.doneness() == :burnt { burnt_angles.push(places[id].angle()) }
  }

  expect burnt_angles.size >= 8
  expect burnt_angles.all(a => burnt_angles.all(b => (a - b).cos() > -0.8))
}

// Rays aren't traced against the ground, so no field may have a hill that would block one.
test "the ground never touches or shades the dish" {
  set_time_limit(2m)
  for field in Field.all {
    var drive = Drive(field.course())
    while not drive.has_arrived() {
      drive.advance([:go], 100)
      for side in [-1.0, 1.0] {
        drive.tilt_by(-3.0 * side)
        dish = drive.dish()
        low_rim = dish.pivot + turned(point(side * half_width, rise_at(half_width)), dish.angle)
        for step in 0..30 {
          spot = low_rim + turned(point(0.0, F64(step) / 3.0), drive.course.sun)
          expect spot.y > drive.course.ground_at(spot.x)
        }
      }
    }
  }
}

fn tally_without_tilting(field: Field, pace: F64) -> Tally {
  var drive = Drive(field.course())
  drive.tilt_by(drive.aim_error())
  while not drive.has_arrived() {
    drive.advance(controls_for(drive, pace).filter(control => control is :go | :brake), 40)
  }

  Tally.of_potato(drive.potato)
}

test "aiming once at the start earns no star, even at the right pace" {
  set_time_limit(2m)
  for field in Field.all {
    expect tally_without_tilting(field, field.pace).verdict().stars == 0
  }
}

test "in every field, the cart waits at the gate until the clock starts" {
  for field in Field.all {
    var drive = Drive(field.course())
    drive.advance([], 5000)
    expect drive.cart.x == 0.0
  }
}

test "the chauffeur pulls away within two seconds, however long a frame takes" {
  for field in Field.all {
    for ms in 4..=100 {
      var drive = Drive(field.course())
      for _ in 0..2000 / ms {
        if not drive.has_started() { drive.advance(controls_for(drive, field.pace), ms) }
      }

      expect drive.has_started()
    }
  }
}
