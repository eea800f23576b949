// The best potato from each field.
import json { Json }
import ./farm { Field }
import ./medal { Medal, is_at_least, medal_for }
import ./verdict { Tally }

// No cart can cross a field in less.
const shortest_drive_ms = 15_000

pub data Lunch { tally: Tally, ms: Int }
pub Lunch is Json

// The map's keys are the fields' names. It's private, so a new best can only get in by `enter`.
pub type Records { bests: Map<Text, Lunch> = Map() }
  claim every _, best in @bests { best.ms >= shortest_drive_ms }

pub Records is Json

pub fn Lunch.medal_in(self, field: Field) -> Medal? { medal_for(field, @tally, @ms) }

// The better potato wins, and time only settles a tie.
fn Lunch.beats(self, other: Lunch) -> Bool {
  if @tally.done == other.tally.done { @ms < other.ms } else { @tally.done > other.tally.done }
}

pub fn Records.new() -> Records { Records {} }

// Returns none only if the text isn't a list of bests at all.
pub fn Records.from_saved(text: Str) -> Records? {
  // This is the read that saved/ tracks, so it's what lets check stop a change that loses bests.
  if json.try_decode<Records>(text) is some(intact) { return intact }
  salvage(text) catch _ { return none }
}

// Keeps each best that can be read. The list is parsed without looking inside its bests, so that
// nothing in one of them can fail the rest.
fn salvage(text: Str) -> Records {
  list_only = json.Options { max_depth: 2, keep_deeper_raw: true, allow_duplicates: true }
  saved = json.parse_with(text, list_only)
  var records = Records()
  for entry in saved.at("bests").entries() {
    best = json.try_decode<Lunch>(entry.value.json()) else continue
    if best.ms >= shortest_drive_ms { records.bests[entry.name] = best }
  }

  records
}

pub fn Records.best_in(self, field: Field) -> Lunch? { @bests.get(field.name) }

// Returns whether the lunch is a new best.
pub fn Records.enter(edit self, field: Field, lunch: Lunch) -> ignorable Bool {
  require lunch.ms >= shortest_drive_ms
  claim result == (@best_in(field) != old @best_in(field))

  // The field keeps the lunch with more patches done, or the quicker of two that are equal. This
  // doesn't call `beats`, so that it checks it.
  claim @best_in(field) == match old @best_in(field) {
    some(was) if was.tally.done > lunch.tally.done => was
    some(was) if was.tally.done == lunch.tally.done and was.ms <= lunch.ms => was
    else => lunch
  }

  // No other field gains, loses or changes its best.
  claim every name: Text {
    name == field.name or @bests.get(name) == old @bests.get(name)
  }

  // No later drive lowers a medal.
  claim every place: Field, medal: Medal {
    if old @best_in(place) is some(was) and is_at_least(was.medal_in(place), medal) {
      @best_in(place) is some(now) and is_at_least(now.medal_in(place), medal)
    }
  }

  if @best_in(field) is some(best) and not lunch.beats(best) { return false }
  @bests[field.name] = lunch
  true
}
