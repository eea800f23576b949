// The count of raw, done and burnt patches, and what the table makes of it.
import json { Json }
import ./patches { patch_count }
import ./potato { Potato }

pub type Count = Int where 0 <= it <= patch_count

pub type Tally { pub readonly raw: Count, pub readonly done: Count, pub readonly burnt: Count }
  claim @raw + @done + @burnt == patch_count

pub Tally is Json

pub fn Tally.of_potato(potato: Potato) -> Tally {
  claim result.raw == potato.patches.count(patch => patch.doneness() == :raw)
  claim result.done == potato.patches.count(patch => patch.doneness() == :done)
  claim result.burnt == potato.patches.count(patch => patch.doneness() == :burnt)

  var raw = 0, done = 0, burnt = 0
  for patch in potato.patches {
    match patch.doneness() {
      :raw => raw += 1
      :done => done += 1
      :burnt => burnt += 1
    }
  }

  Tally { raw, done, burnt }
}

pub table Verdict | stars: Int | title: Str {
  perfect         | 3          | "A perfect potato"
  good            | 2          | "Pass the butter"
  firm            | 1          | "A bit crunchy"
  singed          | 1          | "Scrape off the black bits"
  lopsided        | 0          | "Burnt and raw at once"
  raw             | 0          | "You could still plant it"
  charcoal        | 0          | "A lump of charcoal"
}

pub fn Tally.verdict(self) -> Verdict {
  claim (result.stars == 3) == (@raw == 0 and @burnt == 0)
  claim (result.stars >= 2) == (@done >= 85)
  claim (result.stars >= 1) == (@done >= 60)

  // Nobody is blamed for a fault that their potato hasn't got.
  claim if result is :firm | :raw | :lopsided { @raw > 0 }
  claim if result is :singed | :charcoal | :lopsided { @burnt > 0 }

  // A potato with no stars is blamed for both faults once each spoils ten patches. Otherwise the
  // greater fault is blamed, and a tie goes to the burning.
  claim (result == :lopsided) == (@done < 60 and @raw >= 10 and @burnt >= 10)
  claim (result == :firm) == (60 <= @done < 85 and @raw > @burnt)
  claim (result == :singed) == (60 <= @done < 85 and @raw <= @burnt)
  claim (result == :raw) == (@done < 60 and @burnt < 10)
  claim (result == :charcoal) == (@done < 60 and @raw < 10)

  if @done == patch_count { return :perfect }
  if @done >= 85 { return :good }
  if @done >= 60 {
    return if @raw > @burnt { :firm } else { :singed }
  }

  if min(@raw, @burnt) >= 10 { return :lopsided }
  if @raw > @burnt { :raw } else { :charcoal }
}

pub fn Tally.advice(self) -> Str { advice_for(@raw > 0, @burnt > 0) }

table advice_for(has_raw: Bool, has_burnt: Bool) -> Str {
  false | false => "Fluffy from the skin to the middle. Nobody speaks until it's gone."
  true  | false => "It needed more sun. Drive slower, and keep the light on it."
  false | true  => "It got too hot. Keep the spit turning, and tilt away when it smokes."
  true  | true  => "Hold a steadier pace. Stopping scorches it, and rushing leaves it raw."
}
