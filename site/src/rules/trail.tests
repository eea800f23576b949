import ./cart { Control }
import ./farm { Field }

type FrameMs = Int where 1 <= it <= 100
type Stint = (List<Control>, FrameMs, i8)
type Stints = List<Stint> where 1 <= it.size <= 8

// Each stint holds its controls for a second, at its own frame rate, after a drag.
test "a trail is within 2 cm of the cart at any time, however it's driven and whatever the frames" (
  field: Field,
  stints: Stints,
) {
  set_time_limit(2m)
  course = field.course()
  var cart = Cart { speed: 3.0 }, clock = 0, trail = Trail(), truth = List<(Int, Cart, Bool)>()
  for (held, frame_ms, drag) in stints {
    cart.tilt_by(F64(drag) / 100.0)
    for frame in 0..1000 / frame_ms {
      for done in 0..frame_ms by 20 {
        step = min(frame_ms - done, 20)
        cart.advance(course, held, F64(step) / 1000.0)
        clock += step
        truth.push((clock, cart, frame * frame_ms >= 30))
      }

      trail.note(clock, cart)
    }

    // The next drag mustn't be blurred back into the times that are compared.
    for edit (ms, _, is_settled) in truth {
      if ms > clock - 30 { is_settled = false }
    }
  }

  for (ms, was, is_settled) in truth {
    seen = trail.cart_at(ms)
    expect seen.x.is_near(was.x, 0.02) and seen.lean.is_near(was.lean, 0.03)
    if is_settled { expect seen.tilt.is_near(was.tilt, 0.025) }
  }
}

test "on an ordinary screen, each frame's tilt is kept, however wild the drag" {
  var trail = Trail()
  tilts = List.filled_by(60, i => F64(i * 7 % 5 - 2) * 0.5)
  for i, tilt in tilts { trail.note(i * 50 / 3, Cart { tilt }) }
  for i, tilt in tilts { expect trail.cart_at(i * 50 / 3).tilt == tilt }
}

test "a trail begins with the dish as it was lined up, and stays at its end" {
  var trail = Trail()
  trail.note(0, Cart { tilt: 0.4 })
  trail.note(0, Cart { tilt: -0.2 })
  trail.note(100, Cart { x: 1.0, lean: 0.1, tilt: -0.4 })
  expect trail.cart_at(0) == Cart { tilt: -0.2 }
  expect trail.cart_at(25) == Cart { x: 0.25, rolled: 0.25, lean: 0.025, tilt: -0.25 }
  expect trail.cart_at(each(100, 101, 900_000))
    == Cart { x: 1.0, rolled: 1.0, lean: 0.1, tilt: -0.4 }
}

test "a trail stops growing after five minutes, and stays small at a thousand frames a second" {
  var trail = Trail()
  for ms in 0..400_000 {
    trail.note(ms, Cart { x: 119.99, lean: -0.555, tilt: -1.199 })
  }

  expect trail.end_ms() == 300_000 and trail.poses.size == 20_001
  expect json.encode(trail).size < 520_000
}

test "a saved trail that doesn't begin at the gate's time, or goes back in time, is refused" {
  expect json.try_decode<Trail>(`{"poses":[[0,0,0,0],[9,1,0,0]]}`) is not none
  poses = each("", "[5,0,0,0]", "[0,0,0,0],[0,1,0,0]", "[0,0,0,0],[300001,1,0,0]", "[0,0,0]")
  expect json.try_decode<Trail>("\{\"poses\":[{poses}]}") is none
}
