import test_tabs { BrowserTab, TestColor, wait }
import ../rules/drivers { at_gate, lunch }
import ../rules/farm { Field }
import ../rules/geometry { Point }
import ../rules/ghost { Ghost }
import ../rules/trail { Trail }
import ../testing/player { color_in_field, stand_until }
import ../testing/saves { open_with_ghosts }

with test_tabs

const garden = Field.garden.course()

// A spot on the cart's red side, and one on the back of its dish, near the rim.
fn spots_on(cart: Cart) -> List<Point> {
  dish = cart.dish(garden)
  [
    cart.middle(garden) + turned(point(0.2, 0.42), cart.lean),
    dish.pivot + turned(point(1.35, 0.23), dish.angle),
  ]
}

// The player's cart is at the gate.
fn colors_at(tab: BrowserTab, spots: [Point]) -> List<TestColor> {
  spots.map(spot => color_in_field(tab, at_gate(:garden), spot))
}

fn distance(a: TestColor, b: TestColor) -> Int {
  (a.r - b.r).abs() + (a.g - b.g).abs() + (a.b - b.b).abs()
}

test "the ghost is drawn see-through and behind me, as its drive stood, leaned and tilted" {
  set_time_limit(3m)
  cart = Cart { x: 8.0, lean: 0.3, tilt: 0.6 }
  var trail = Trail()
  trail.note(1000, cart)
  ghost = Ghost.of(lunch(100, 40_000), trail) else panic("it has three stars")
  tab = open_with_ghosts([(:garden, ghost)], size: :desktop)
  tab.click("Kitchen Garden")
  wait(100ms)
  red = TestColor { r: 0xc9, g: 0x43, b: 0x2e, a: 255 }
  expect colors_at(tab, spots_on(Cart {}))[0] == red

  // The last two are where the dish would be if it didn't lean, or didn't tilt.
  spots = spots_on(cart)
    + [Cart { ..cart, lean: 0.0 }, Cart { ..cart, tilt: 0.0 }].map(other => spots_on(other)[1])
  without = colors_at(tab, spots)
  stand_until(tab, 1s)
  seen = colors_at(tab, spots)
  expect distance(seen[0], without[0]) > 40 and distance(seen[0], red) > 60
  expect distance(seen[1], without[1]) > 40
  expect distance(seen[2], without[2]) < 10 and distance(seen[3], without[3]) < 10
}
