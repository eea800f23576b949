import ./drivers { lunch }

fn short_ghost(served: Lunch) -> Ghost? {
  var trail = Trail()
  trail.note(20_000, Cart { x: 41.23, lean: -0.1, tilt: 0.3 })
  trail.note(served.ms, Cart { x: 100.02 })
  Ghost.of(served, trail)
}

test "a ghost takes a star, and five minutes or less" {
  expect short_ghost(lunch(60, 300_000)) is not none
  expect short_ghost(lunch(59, 40_000)) is none and short_ghost(lunch(100, 300_001)) is none
}

const best = lunch(90, 41_500)

fn saved_text() -> Text { short_ghost(best)?.saved_text() else panic("it has a star") }

test "a ghost is written in the form that players already have saved" {
  lunch_text = `{"tally":{"raw":10,"done":90,"burnt":0},"ms":41500}`
  trail_text = `{"poses":[[0,0,0,0],[20000,4123,-100,300],[41500,10002,0,0]]}`
  expect saved_text() == "4028982958 \{\"lunch\":{lunch_text},\"trail\":{trail_text}}"
}

test "a ghost reads back for its own best, and for no other" {
  expect Ghost.from_saved(saved_text(), best) == short_ghost(best)
  expect Ghost.from_saved(saved_text(), each(lunch(90, 41_499), lunch(91, 41_500))) is none
}

test "a ghost that's cut short, or has lost or changed any character, is refused" {
  text = saved_text()
  for at in 0..text.size {
    expect Ghost.from_saved(text[..at], best) is none
    for other in ["", "0", "7", "-", " ", "]", "é"] {
      damaged = text[..at] + other + text[at + 1..]
      expect (Ghost.from_saved(damaged, best) is none) == (damaged != text)
    }
  }
}

test gap_words {
  0.0   => "Level"
  0.49  => "Level"
  -0.49 => "Level"
  0.5   => "1 m ahead"
  -0.5  => "1 m behind"
  3.4   => "3 m ahead"
  -2.6  => "3 m behind"
}
