import ./drive { Drive }
import ./drivers { drive_on, lunch, lunch_from }

test time_shown {
  0       => "0.0 s"
  49      => "0.0 s"
  150     => "0.2 s"
  38_049  => "38.0 s"
  38_050  => "38.1 s"
  59_950  => "60.0 s"
  301_000 => "301.0 s"
}

test "any time that was saved can be shown and judged" (ms: Int) {
  expect time_shown(ms).ends_with(" s")
  expect medal_for(:garden, lunch(99, ms).tally, ms) is none
  expect (medal_for(:garden, lunch(100, ms).tally, ms) is none) == (ms >= 55_050)
}

test "each medal goes by the time as shown, in every field" {
  perfect = lunch(100, 0).tally
  for (field, gold, silver, bronze) in [
    (Field.garden, 38, 44, 55),
    (:orchard, 46, 56, 80),
    (:meadow, 40, 49, 60),
    (:mill, 44, 52, 70),
    (:sunset, 45, 55, 75),
  ] {
    expect medal_for(field, perfect, gold * 1000 + 49) == Medal.gold
    expect medal_for(field, perfect, gold * 1000 + 50) == Medal.silver
    expect medal_for(field, perfect, silver * 1000 + 49) == Medal.silver
    expect medal_for(field, perfect, silver * 1000 + 50) == Medal.bronze
    expect medal_for(field, perfect, bronze * 1000 + 49) == Medal.bronze
    expect medal_for(field, perfect, bronze * 1000 + 50) is none
  }
}

fn words_for(field: Field, done: Int, ms: Int) -> Text {
  medal_words(field, lunch(done, ms).tally, ms)
}

test words_for {
  :garden, 100, 38_049  => "Gold medal!"
  :garden, 100, 42_200  => "Silver medal. Gold needs 38 s."
  :garden, 100, 44_050  => "Bronze medal. Silver needs 44 s."
  :garden, 100, 55_050  => "Bronze needs 55 s."
  :garden, 99, 30_000   => "Medals are for perfect potatoes."
  :garden, 99, 90_000   => "Medals are for perfect potatoes."
  :orchard, 100, 50_000 => "Silver medal. Gold needs 46 s."
  :orchard, 100, 60_000 => "Bronze medal. Silver needs 56 s."
  :orchard, 100, 90_000 => "Bronze needs 80 s."
}

test "a driver who holds Go unless the coach objects gets gold in every field" {
  set_time_limit(2m)
  for i, about in [36_600, 43_300, 37_800, 41_900, 42_200] {
    field = Field.all[i]
    var drive = Drive(field.course())
    drive_on(edit drive, :racer(field))

    // Lining up a few hundredths of a radian differently moves these by about this much.
    expect (drive.ms - about).abs() <= 400
    expect lunch_from(drive).medal_in(field) == Medal.gold
  }
}
