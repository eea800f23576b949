import ./cart { Control, top_speed }
import ./drive { Drive }
import ./drivers { lunch, lunch_from, saved_best, saved_bests }
import ./verdict { Count }

test "a record falls to a better potato, or to an equal one that came sooner" {
  var records = Records {}
  records.enter(:mill, lunch(80, 50_000))
  records.enter(:mill, lunch(79, 20_000))
  records.enter(:mill, lunch(80, 51_000))
  expect records.best_in(:mill) == lunch(80, 50_000)
  records.enter(:mill, lunch(80, 49_000))
  expect records.best_in(:mill) == lunch(80, 49_000)
  records.enter(:mill, lunch(81, 90_000))
  expect records.best_in(:mill) == lunch(81, 90_000) and records.best_in(:garden) is none
}

test "bests are written and read in the form that players already have saved" {
  text = `{"bests":{"mill":{"tally":{"raw":4,"done":90,"burnt":6},"ms":41500}}}`
  best = lunch(90, 41_500, burnt: 6)
  var records = Records()
  records.enter(:mill, best)
  expect json.encode(records) == text and Records.from_saved(text) == records
  expect saved_bests([(:mill, saved_best(best))]) == text
}

test "saved counts that don't make a whole potato are refused" {
  expect json.try_decode<Tally>(`{"raw":5,"done":100,"burnt":0}`) is none
}

// A generated Tally only adds up to 100 where claims are tested, and `stet test --js` tests none.
data RealPotato { done: Count, burnt: Count } where done + burnt <= 100

fn RealPotato.served_at(self, ms: Int) -> Lunch { lunch(@done, ms, burnt: @burnt) }

type RealTime = Int where it >= 15_000
type ImpossibleTime = Int where it < 15_000

// What might be saved under a field's name.
type Entry =
  | intact(RealPotato, ms: RealTime)
  | too_quick(RealPotato, ms: ImpossibleTime)
  | missing
  | miscounted(raw: u8, done: u8, burnt: u8)
  | untimed(RealPotato)
  | other_json(json.Sample)
  | odd_json(Oddity)

// Each of these is JSON, but would stop a strict parser that looked inside it.
type Oddity = repeated_name | half_a_character | huge_number | deep_nest

fn Entry.saved_text(self) -> Text? {
  match self {
    :intact(potato, ms) => saved_best(potato.served_at(ms))
    :too_quick(potato, ms) => saved_best(potato.served_at(ms))
    :missing => none
    :miscounted(raw, done, burnt) => {
      spare = if Int(raw) + done + burnt == 100 { 1 } else { 0 }
      json.fill(`{"tally":{"raw":?,"done":?,"burnt":?},"ms":50000}`, raw + spare, done, burnt)
    }
    :untimed(potato) => json.fill(`{"tally":?}`, potato.served_at(0).tally)
    :other_json(sample) => sample.tree().json()
    :odd_json(:repeated_name) => `{"ms":1,"ms":2}`
    :odd_json(:half_a_character) => `"\ud800"`
    :odd_json(:huge_number) => `{"tally":{"raw":0,"done":100,"burnt":0},"ms":1e999}`
    :odd_json(:deep_nest) => "[".repeat(2000) + "]".repeat(2000)
  }
}

test "just the intact bests are read and saved again, whatever is beside them" (
  entries: [Entry; 5],
) {
  texts = Field.all.filter_map(field => (field, try entries[Int(field)].saved_text()))
  records = Records.from_saved(saved_bests(texts))
  saved_again = Records.from_saved(json.encode(records))
  for field in Field.all {
    expected: Lunch? = if entries[Int(field)] is :intact(potato, ms) {
      potato.served_at(ms)
    } else {
      none
    }

    expect records?.best_in(field) == expected and saved_again?.best_in(field) == expected
  }
}

test "even at its top speed all the way, no cart crosses a field in under the shortest time" {
  for field in Field.all {
    expect field.course().length() / top_speed * 1000.0 > F64(shortest_drive_ms)
  }
}

// The cart isn't on the clock until Go is pressed, so this tries to gain ground before that.
test "the best from a flat-out drive is read back, whatever was done at the gate" {
  set_time_limit(4m)
  for field in Field.all {
    for frame_ms in [7, 100] {
      var drive = Drive(field.course()), records = Records()
      for control in [Control.tilt_left, :brake, :tilt_right] { drive.advance([control], 3000) }
      while not drive.has_arrived() { drive.advance([:go], frame_ms) }
      records.enter(field, lunch_from(drive))
      expect Records.from_saved(json.encode(records))?.best_in(field) == lunch_from(drive)
    }
  }
}

test "a field that's saved twice keeps the best that can be read" {
  entries: List<(Field, Text)> = [(:mill, saved_best(lunch(80, 50_000))), (:mill, "0")]
  for order in [entries, entries.reversed()] {
    expect Records.from_saved(saved_bests(order))?.best_in(:mill) == lunch(80, 50_000)
  }
}

test "text that isn't a list of bests can't be read" {
  expect Records.from_saved(each("", "oops", "[]", "7", `{"bests":[]}`, `{"bests":{"mill":`))
    is none
}

// Bests are saved under these names, so renaming a field would lose its best.
expect Field.all.map(field => field.name).join(" ") == "garden orchard meadow mill sunset"
