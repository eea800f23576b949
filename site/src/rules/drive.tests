import fnv
import ./coach { hint_for }
import ./course { Tree }
import ./drivers { Driver, drive_on, lunch_from, tilted_in_garden }
import ./farm { Field }
import ./medal { open_medal, time_shown }
import ./potato { celsius }
import ./verdict { Tally }

const lawn = Course { sun: 0.0, heights: [0.0, 0.0, 0.0] }

test "nothing cooks until the cart pulls away" {
  var drive = Drive(lawn)
  drive.advance([:brake], 5000)
  expect drive.ms == 0 and drive.potato == Potato()
  drive.advance([:go], 50)
  expect drive.ms == 50 and drive.potato.hottest() > 0
}

test "a potato stays cold under a tree, or in a dish that faces away" {
  var shaded = Drive(Course { ..lawn, trees: [Tree { x: 0.0, size: 1.2 }] })
  shaded.advance([:go, :brake], 5000)
  expect shaded.ms == 5000 and shaded.potato == Potato()

  var averted = Drive(lawn)
  averted.tilt_by(0.5)
  averted.advance([:go], 20_000)
  expect averted.has_arrived() and averted.potato == Potato()
}

type Moves = List<(List<Control>, u8, i8)> where it.size <= 30

test "no mix of controls and dragging warms a potato in the shade" (moves: Moves) {
  var drive = Drive(Course { ..lawn, trees: [Tree { x: 10.0, size: 10.0 }] })
  drive.advance([:go], 1)
  for (held, ms, drag) in moves {
    drive.tilt_by(F64(drag) / 500.0)
    drive.advance(held, ms)
  }

  expect drive.potato == Potato()
}

// Keeps the cart at the gate until this time, and says whether any light then reaches the potato.
fn is_lit_at(edit drive: Drive, ms: Int) -> Bool {
  drive.advance([:go, :brake], ms - drive.ms)
  before = drive.potato.patches.sum(patch => patch.heat)
  drive.advance([:go, :brake], 1)
  drive.potato.patches.sum(patch => patch.heat) > before
}

test "a cloud's shade leaves a standing dish, and comes back" {
  // It starts overhead, is five meters off after 2π seconds, and is overhead again after 4π.
  var drive = Drive(Course { ..lawn, clouds: [0.0] })
  expect not is_lit_at(edit drive, 500)
  expect is_lit_at(edit drive, 6300)
  expect not is_lit_at(edit drive, 12_600)
  expect is_lit_at(edit drive, 18_800)
}

test "a sail shades the dish each time that it comes round" {
  // A level sail reaches 3.1 m from the hub, which is just to the middle of the dish. A slanting
  // one reaches 2.2 m, which uncovers five more rays. They make a quarter turn in 2.244 s.
  var drive = Drive(Course { ..lawn, windmills: [3.1] })
  for rays in [13, 18, 13, 18, 13, 18, 13, 18] {
    expect lit_patches(drive.beams).size == rays
    drive.advance([:go, :brake], 1122)
  }
}

test "nothing changes once the cart has arrived" {
  var drive = Drive(lawn)
  drive.advance([:go], 20_000)
  arrived = copy drive
  drive.advance([:go], 1000)
  expect drive.has_arrived()
  expect (drive.course, drive.cart, drive.potato) == (arrived.course, arrived.cart, arrived.potato)
  expect (drive.beams, drive.legs, drive.ms) == (arrived.beams, arrived.legs, arrived.ms)
}

test "the log says where the light came, and where it scorched" {
  var drive = Drive(Course { ..lawn, trees: [Tree { x: 13.0, size: 1.5 }] })
  drive.advance([:go, :brake], 8000)
  expect drive.legs[0] == Leg { light: 26 * 8000, has_scorched: true }
  expect drive.legs[1..].all(leg => leg == Leg {})
  drive.advance([:go], 20_000)
  expect drive.legs.size == 10 and drive.legs[6].light == 0 and drive.legs[9].light > 0
}

test "a fast screen cooks the potato as a slow one does" {
  var slow = Drive(lawn), fast = Drive(lawn)
  while not slow.has_arrived() { slow.advance([:go], 33) }
  while not fast.has_arrived() { fast.advance([:go], 4) }
  expect (F64(fast.potato.hottest()) / F64(slow.potato.hottest())).is_near(1.0, 0.03)
}

test "a splash doesn't warm a potato that no ray has reached" {
  var drive = Drive(Course { ..lawn, trees: [Tree { x: 0.0, size: 1.2 }] })
  drive.advance([:go, :brake], 1000)
  drive.splash()
  expect drive.potato == Potato() and not drive.can_splash()
}

test "a splash works from the clock's first millisecond, and not at the gate or the table" {
  var drive = Drive(lawn)
  drive.advance([:brake], 1000)
  drive.splash()
  expect not drive.can_splash()
  drive.advance([:go], 1)
  expect drive.can_splash()
  drive.advance([:go, :brake], 10_000)
  drive.advance([:go], 20_000)
  served = copy drive.potato
  drive.splash()
  expect drive.has_arrived() and celsius(served.hottest_skin()) > 80
  expect not drive.can_splash() and drive.potato == served
}

test "the spray lasts 0.8 s by the drive's clock, and casts no shade" {
  var wet = Drive(lawn)
  wet.advance([:go], 1000)
  var dry = copy wet
  wet.splash()
  for (ms, age) in [(0, some(0.0)), (400, 0.5), (200, 0.75), (200, none)] {
    wet.advance([:go], ms)
    dry.advance([:go], ms)
    expect wet.spray_age() == age and dry.spray_age() is none
    expect (wet.beams, wet.cart, wet.ms) == (dry.beams, dry.cart, dry.ms)
  }
}

fn Drive.skin(self) -> Int { celsius(@potato.hottest_skin()) }

fn Drive.counts(self) -> (Int, Int, Int) {
  tally = Tally.of_potato(@potato)
  (tally.raw, tally.done, tally.burnt)
}

fn garden_result(driver: Driver, splash_times: [Int]) -> Text {
  var drive = tilted_in_garden()
  for ms in splash_times {
    drive_on(edit drive, driver, until_ms: ms)
    drive.splash()
  }

  drive_on(edit drive, driver)
  (_, done, burnt) = drive.counts()
  medal = lunch_from(drive).medal_in(:garden)?.name else "none"
  "{done} done, {burnt} burnt, {time_shown(drive.ms)}, {medal}"
}

test garden_result {
  :gardener, []              => "100 done, 0 burnt, 37.4 s, gold"
  :staller, []               => "97 done, 3 burnt, 38.1 s, none"
  :staller, [26_000]         => "100 done, 0 burnt, 39.0 s, silver"
  :staller, [26_000, 27_000] => "100 done, 0 burnt, 39.0 s, silver"
  :staller, [27_000]         => "99 done, 1 burnt, 39.0 s, none"
  :gardener, [25_000]        => "100 done, 0 burnt, 37.8 s, gold"
  :staller, [0, 26_000]      => "100 done, 0 burnt, 39.0 s, silver"
}

test "a splash in time stops the scorching at once, and a second does nothing" {
  var drive = tilted_in_garden()
  drive_on(edit drive, :staller, until_ms: 26_000)
  expect drive.skin() == 161 and drive.counts() == (68, 32, 0)
  expect hint_for(drive, Field.garden.pace) == :scorching
  drive.splash()
  expect drive.skin() == 80 and drive.counts() == (68, 32, 0)
  expect hint_for(drive, Field.garden.pace) == :stopped

  drive_on(edit drive, :staller, until_ms: 27_000)
  before = copy drive.potato
  drive.splash()
  expect drive.skin() == 141 and drive.potato == before
}

test "a splash that comes too late leaves a burnt patch burnt" {
  var drive = tilted_in_garden()
  drive_on(edit drive, :staller, until_ms: 27_000)
  expect drive.skin() == 189 and drive.counts().2 == 1
  drive.splash()
  expect drive.skin() == 80 and drive.counts().2 == 1
  expect open_medal(:garden, Tally.of_potato(drive.potato), drive.ms) is none
}

// Gives the time, and a checksum of every patch's heat, cooking and charring.
fn unsplashed(driver: Driver) -> (Int, u32) {
  var drive = tilted_in_garden()
  drive_on(edit drive, driver)
  numbers = drive.potato.patches.map(patch => "{patch.heat} {patch.cooking} {patch.charring}")
  (drive.ms, fnv.hash_32(numbers.join(" ").bytes))
}

// These are from the game as it was before it had a splash.
test unsplashed {
  :gardener => (37_420, 3_400_912_523)
  :staller  => (38_140, 1_919_043_755)
}
