// The times to beat in each field, and what a drive earns by beating them.
import ./farm { Field }
import ./verdict { Tally }

// These are listed from the best down.
pub table Medal | title: Str {
  gold          | "Gold"
  silver        | "Silver"
  bronze        | "Bronze"
}

table times_in(field: Field) -> [Int; 3] {
  :garden  => [38, 44, 55]
  :orchard => [46, 56, 80]
  :meadow  => [40, 49, 60]
  :mill    => [44, 52, 70]
  :sunset  => [45, 55, 75]
}

pub fn Medal.seconds_in(self, field: Field) -> Int { times_in(field)[Int(self)] }

// The nearest tenth of a second, with a half going up. Floats would round some halves down.
fn tenths(ms: Int) -> Int {
  claim result * 100 - 50 <= ms < result * 100 + 50

  ms.floor_div(100) + ms.floor_mod(100) / 50
}

pub fn time_shown(ms: Int) -> Text { "{(F64(tenths(ms)) / 10.0).to_fixed(1)} s" }

fn medal_in_time(field: Field, ms: Int) -> Medal? {
  Medal.all.first_where(medal => tenths(ms) <= medal.seconds_in(field) * 10)
}

// Whether the time is shown as the medal's, or less.
spec fn is_in_time(medal: Medal, field: Field, ms: Int) -> Bool {
  ms < medal.seconds_in(field) * 1000 + 50
}

// Whether a medal is this one or a better one.
pub spec fn is_at_least(earned: Medal?, medal: Medal) -> Bool {
  earned is some(it) and (it == medal or it == :gold or medal == :bronze)
}

pub fn medal_for(field: Field, tally: Tally, ms: Int) -> Medal? {
  claim every medal: Medal {
    is_at_least(result, medal)
      == (tally.raw == 0 and tally.burnt == 0 and is_in_time(medal, field, ms))
  }

  if tally.verdict() == :perfect { medal_in_time(field, ms) } else { none }
}

// The best medal that a drive could still earn.
pub fn open_medal(field: Field, so_far: Tally, ms: Int) -> Medal? {
  claim every medal: Medal {
    is_at_least(result, medal) == (so_far.burnt == 0 and is_in_time(medal, field, ms))
  }

  if so_far.burnt == 0 { medal_in_time(field, ms) } else { none }
}

// What the verdict says of the medal, and of the next one up.
pub fn medal_words(field: Field, tally: Tally, ms: Int) -> Text {
  if tally.verdict() != :perfect { return "Medals are for perfect potatoes." }
  match medal_for(field, tally, ms) {
    some(:gold) => "Gold medal!"
    some(:silver) => "Silver medal. Gold needs {Medal.gold.seconds_in(field)} s."
    some(:bronze) => "Bronze medal. Silver needs {Medal.silver.seconds_in(field)} s."
    none => "Bronze needs {Medal.bronze.seconds_in(field)} s."
  }
}
