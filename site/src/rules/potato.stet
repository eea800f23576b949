// How the potato warms up and cooks. Heat is counted in whole numbers, so that none is made or lost
// by rounding.
import ./patches { PatchId, first_skin, middle_size, neighbors, patch_count }

// The heat that makes one patch a degree warmer than the air.
pub const degree = 1_000_000
const air_celsius = 20
pub const ray_heat_per_ms = 20_000

pub const cooking_heat = 50 * degree
pub const boiling_heat = 80 * degree
pub const scorching_heat = 135 * degree
const splashed_heat = 60 * degree

// These are in degrees over the threshold, times milliseconds.
const cooking_needed = 300_000
const charring_needed = 20_000

// In a millisecond, one part in this many flows to a cooler neighbor, or from the skin to the air.
const flesh_resistance = 2200
const air_resistance = 10_000

// The milliseconds that one step of the game takes.
pub type Step = Int where 1 <= it <= 20
type Amount = Int where it >= 0

pub fn celsius(heat: Int) -> Int { air_celsius + heat / degree }

pub type Doneness = raw | done | burnt

// Heat comes and goes, but cooking and charring only build up.
pub data Patch { heat: Amount = 0, cooking: Amount = 0, charring: Amount = 0 }

pub fn Patch.doneness(self) -> Doneness {
  if @charring >= charring_needed { return :burnt }
  if @cooking >= cooking_needed { :done } else { :raw }
}

// How near the patch is to being done, and to being burnt, from 0 to 1.
pub fn Patch.cooked_share(self) -> F64 { min(F64(@cooking) / F64(cooking_needed), 1.0) }
pub fn Patch.charred_share(self) -> F64 { min(F64(@charring) / F64(charring_needed), 1.0) }

// A wet potato cooks no faster above the boil, so fierce heat only chars it.
fn Patch.cooked_for(self, ms: Step) -> Patch {
  cooking = (min(@heat, boiling_heat) - cooking_heat) / degree
  charring = (@heat - scorching_heat) / degree
  Patch {
    heat: @heat,
    cooking: @cooking + max(cooking, 0) * ms,
    charring: @charring + max(charring, 0) * ms,
  }
}

pub type Potato { pub readonly patches: List<Patch> }
  claim @patches.size == patch_count
  claim every method { stays_cooked(old self, self) }
  claim every method { cooks_only_where_hot(old self, self) }

// No cooked patch has become raw, and no burnt one has recovered.
pub spec fn stays_cooked(before: Potato, after: Potato) -> Bool {
  before.patches.size == after.patches.size and every i, was in before.patches {
    (was.doneness() == :raw or after.patches[i].doneness() != :raw)
      and (was.doneness() != :burnt or after.patches[i].doneness() == :burnt)
  }
}

pub spec fn cooks_only_where_hot(before: Potato, after: Potato) -> Bool {
  before.patches.size == after.patches.size and every i, was in before.patches {
    now = after.patches[i]
    (now.cooking == was.cooking or now.heat > cooking_heat)
      and (now.charring == was.charring or now.heat > scorching_heat)
  }
}

pub spec fn is_untouched(potato: Potato) -> Bool {
  every patch in potato.patches {
    patch.heat == 0 and patch.cooking == 0 and patch.charring == 0
  }
}

pub fn Potato.new() -> Potato {
  claim every patch in result.patches { patch.heat == 0 and patch.doneness() == :raw }

  Potato { patches: List.filled(patch_count, Patch {}) }
}

pub spec fn total_heat(patches: [Patch]) -> Int { patches.sum(patch => patch.heat) }

// Lets time pass while a ray falls on each patch in `lit`, where a patch may be named many times.
pub fn Potato.bake(edit self, lit: [PatchId], ms: Step) {
  claim total_heat(@patches) <= total_heat(old @patches) + lit.size * ray_heat_per_ms * ms

  // The rays' heat does arrive, and a step loses no more than one part in 500 to the air.
  claim 500 * total_heat(@patches)
    >= 499 * (total_heat(old @patches) + lit.size * ray_heat_per_ms * ms)

  // Time alone cooks nothing.
  claim if lit.is_empty() and is_untouched(old self) { is_untouched(self) }

  absorb(edit @patches, lit, ms)
  conduct(edit @patches, ms)
  cool(edit @patches, ms)
  for edit patch in @patches { patch = patch.cooked_for(ms) }
}

fn absorb(edit patches: List<Patch>, lit: [PatchId], ms: Step) {
  claim total_heat(patches) == total_heat(old patches) + lit.size * ray_heat_per_ms * ms
  claim every i, was in old patches {
    patches[i].heat == was.heat + lit.count(id => id == i) * ray_heat_per_ms * ms
  }

  for id in lit { patches[id].heat += ray_heat_per_ms * ms }
}

fn conduct(edit patches: List<Patch>, ms: Step) {
  claim total_heat(patches) == total_heat(old patches)

  for (a, b) in neighbors {
    flow = (patches[a].heat - patches[b].heat) * ms / flesh_resistance
    patches[a].heat -= flow
    patches[b].heat += flow
  }
}

fn cool(edit patches: List<Patch>, ms: Step) {
  claim total_heat(patches) <= total_heat(old patches)
  claim 500 * total_heat(patches) >= 499 * total_heat(old patches)

  for id in first_skin..patch_count { patches[id].heat -= patches[id].heat * ms / air_resistance }
}

// Water only takes heat away, so skin that's already cooler than a splash leaves it stays as it is.
pub fn Potato.splash(edit self) {
  claim is_splashed(old self, self)

  // Only rays add heat, and a splash neither cooks nor uncooks.
  claim every i, was in old @patches {
    @patches[i].heat <= was.heat and @patches[i].doneness() == was.doneness()
  }

  claim total_heat(@patches) <= total_heat(old @patches)

  for id in first_skin..patch_count { @patches[id].heat = min(@patches[id].heat, splashed_heat) }
}

// Each patch of skin that was over 80°C is at 80°C, and nothing else has changed.
pub spec fn is_splashed(before: Potato, after: Potato) -> Bool {
  at_80 = (80 - air_celsius) * degree
  before.patches.size == after.patches.size and every i, was in before.patches {
    after.patches[i]
      == if i >= first_skin and was.heat > at_80 { Patch { ..was, heat: at_80 } } else { was }
  }
}

// What a skewer would tell you: how near the rawest part of the middle is to being done.
pub fn Potato.middle_percent(self) -> Int {
  spec middle = @patches[..middle_size]
  claim 0 <= result <= 100
  claim every patch in middle { result * cooking_needed <= patch.cooking * 100 }
  claim result == 100 or any patch in middle { patch.cooking * 100 < (result + 1) * cooking_needed }

  // Nobody is told that the middle is done while part of it is raw.
  claim if result == 100 {
    every patch in middle { patch.doneness() != :raw }
  }

  least = @patches[..middle_size].map(patch => patch.cooking).min() else panic("it has a middle")
  min(least, cooking_needed) * 100 / cooking_needed
}

pub fn Potato.middle_doneness(self) -> Doneness {
  spec middle = @patches[..middle_size]
  claim (result == :done) == every patch in middle { patch.doneness() == :done }
  claim (result == :burnt) == any patch in middle { patch.doneness() == :burnt }

  if @patches[..middle_size].any(patch => patch.doneness() == :burnt) { return :burnt }
  if @middle_percent() == 100 { :done } else { :raw }
}

pub fn Potato.hottest(self) -> Int {
  claim every patch in @patches { patch.heat <= result }
  claim any patch in @patches { patch.heat == result }

  @patches.map(patch => patch.heat).max() else panic("it has patches")
}

pub fn Potato.hottest_skin(self) -> Int {
  spec skin = @patches[first_skin..]
  claim every patch in skin { patch.heat <= result }
  claim any patch in skin { patch.heat == result }

  @patches[first_skin..].map(patch => patch.heat).max() else panic("it has a skin")
}

pub fn Potato.is_scorching(self) -> Bool { @hottest() > scorching_heat }
