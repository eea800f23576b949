fn verdict_on(raw: Count, burnt: Count) -> Verdict {
  Tally { raw, done: 100 - raw - burnt, burnt }.verdict()
}

expect Tally.of_potato(Potato()) == Tally { raw: 100, done: 0, burnt: 0 }

test "each verdict starts and ends where it should" {
  expect verdict_on(0, 0) == :perfect
  expect verdict_on(0, 1) == :good and verdict_on(15, 0) == :good
  expect verdict_on(16, 0) == :firm and verdict_on(21, 19) == :firm
  expect verdict_on(0, 16) == :singed and verdict_on(20, 20) == :singed
  expect verdict_on(31, 10) == :lopsided and verdict_on(50, 50) == :lopsided
  expect verdict_on(10, 31) == :lopsided and verdict_on(10, 90) == :lopsided
  expect verdict_on(32, 9) == :raw and verdict_on(100, 0) == :raw
  expect verdict_on(9, 32) == :charcoal and verdict_on(0, 100) == :charcoal
}

test "the advice is about what went wrong" {
  expect Tally { raw: 4, done: 96, burnt: 0 }.advice().contains("Drive slower")
  expect Tally { raw: 0, done: 96, burnt: 4 }.advice().contains("too hot")
  expect Tally { raw: 2, done: 96, burnt: 2 }.advice().contains("steadier")
}

test "the advice names just the faults that the potato has, whatever the counts" {
  for raw in 0..=100 {
    for burnt in 0..=100 - raw {
      advice = Tally { raw, done: 100 - raw - burnt, burnt }.advice()
      expect (advice.contains("more sun") or advice.contains("raw")) == (raw > 0)
      expect (advice.contains("too hot") or advice.contains("scorches")) == (burnt > 0)
    }
  }
}

fn title_on(raw: Count, burnt: Count) -> Text { verdict_on(raw, burnt).title }

test title_on {
  0, 0   => "A perfect potato"
  5, 5   => "Pass the butter"
  30, 0  => "A bit crunchy"
  0, 30  => "Scrape off the black bits"
  30, 30 => "Burnt and raw at once"
  90, 0  => "You could still plant it"
  0, 90  => "A lump of charcoal"
}
