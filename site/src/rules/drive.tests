import ./course { Tree }

const lawn = Course { sun: 0.0, heights: [0.0, 0.0, 0.0] }

test "nothing cooks until the cart pulls away" {
  var drive = Drive(lawn)
  drive.advance([:brake], 5000)
  expect drive.ms == 0 and drive.potato == Potato()
  drive.advance([:go], 50)
  expect drive.ms == 50 and drive.potato.hottest() > 0
}

test "a potato stays cold under a tree, or in a dish that faces away" {
  var shaded = Drive(Course { ..lawn, trees: [Tree { x: 0.0, size: 1.2 }] })
  shaded.advance([:go, :brake], 5000)
  expect shaded.ms == 5000 and shaded.potato == Potato()

  var averted = Drive(lawn)
  averted.tilt_by(0.5)
  averted.advance([:go], 20_000)
  expect averted.has_arrived() and averted.potato == Potato()
}

type Moves = List<(List<Control>, u8, i8)> where it.size <= 30

test "no mix of controls and dragging warms a potato in the shade" (moves: Moves) {
  var drive = Drive(Course { ..lawn, trees: [Tree { x: 10.0, size: 10.0 }] })
  drive.advance([:go], 1)
  for (held, ms, drag) in moves {
    drive.tilt_by(F64(drag) / 500.0)
    drive.advance(held, ms)
  }

  expect drive.potato == Potato()
}

// Keeps the cart at the gate until this time, and says whether any light then reaches the potato.
fn is_lit_at(edit drive: Drive, ms: Int) -> Bool {
  drive.advance([:go, :brake], ms - drive.ms)
  before = drive.potato.patches.sum(patch => patch.heat)
  drive.advance([:go, :brake], 1)
  drive.potato.patches.sum(patch => patch.heat) > before
}

test "a cloud's shade leaves a standing dish, and comes back" {
  // It starts overhead, is five meters off after 2π seconds, and is overhead again after 4π.
  var drive = Drive(Course { ..lawn, clouds: [0.0] })
  expect not is_lit_at(edit drive, 500)
  expect is_lit_at(edit drive, 6300)
  expect not is_lit_at(edit drive, 12_600)
  expect is_lit_at(edit drive, 18_800)
}

test "a sail shades the dish each time that it comes round" {
  // A level sail reaches 3.1 m from the hub, which is just to the middle of the dish. A slanting
  // one reaches 2.2 m, which uncovers five more rays. They make a quarter turn in 2.244 s.
  var drive = Drive(Course { ..lawn, windmills: [3.1] })
  for rays in [13, 18, 13, 18, 13, 18, 13, 18] {
    expect lit_patches(drive.beams).size == rays
    drive.advance([:go, :brake], 1122)
  }
}

test "nothing changes once the cart has arrived" {
  var drive = Drive(lawn)
  drive.advance([:go], 20_000)
  arrived = copy drive
  drive.advance([:go], 1000)
  expect drive.has_arrived()
  expect (drive.course, drive.cart, drive.potato) == (arrived.course, arrived.cart, arrived.potato)
  expect (drive.beams, drive.legs, drive.ms) == (arrived.beams, arrived.legs, arrived.ms)
}

test "the log says where the light came, and where it scorched" {
  var drive = Drive(Course { ..lawn, trees: [Tree { x: 13.0, size: 1.5 }] })
  drive.advance([:go, :brake], 8000)
  expect drive.legs[0] == Leg { light: 26 * 8000, has_scorched: true }
  expect drive.legs[1..].all(leg => leg == Leg {})
  drive.advance([:go], 20_000)
  expect drive.legs.size == 10 and drive.legs[6].light == 0 and drive.legs[9].light > 0
}

test "a fast screen cooks the potato as a slow one does" {
  var slow = Drive(lawn), fast = Drive(lawn)
  while not slow.has_arrived() { slow.advance([:go], 33) }
  while not fast.has_arrived() { fast.advance([:go], 4) }
  expect (F64(fast.potato.hottest()) / F64(slow.potato.hottest())).is_near(1.0, 0.03)
}
