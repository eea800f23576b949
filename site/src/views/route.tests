import test_tabs { BrowserTab, css, wait }
import ../rules/drivers { gold_ghost }
import ../rules/farm { Field }
import ../testing/drives { cook_at_marked_pace, reach_verdict, rush_to_verdict }
import ../testing/player {
  gauges, hint, hold, line_up, open_field, open_garden, stand_until, use_window,
}
import ../testing/saves { open_with_ghosts }

with test_tabs

// Where each mark begins and ends, in meters from the gate.
fn marks(tab: BrowserTab, selector: Str, length: F64) -> List<(F64, F64)> {
  if tab.count(css(selector)) == 0 { return [] }
  strip = tab.bounding_box(css(".route > svg"))
  scale = length / strip.width
  tab.bounding_boxes(css(selector)).map(box => {
    ((box.x - strip.x) * scale, (box.x + box.width - strip.x) * scale)
  })
}

fn is_about(mark: (F64, F64), from: F64, to: F64) -> Bool {
  mark.0.is_near(from, 0.6) and mark.1.is_near(to, 0.6)
}

test "at the gate, the strip shows each field's shade and molehills" {
  set_time_limit(3m)
  tab = open_field("Kitchen Garden")
  shade = marks(tab, ".shade", 100.0)
  expect shade.size == 1 and is_about(shade[0], 49.0, 55.0)
  expect tab.count(css(".molehill, .ghost-mark, .shade.moving")) == 0

  tab.reload()
  tab.click("Molehill Meadow")
  molehills = marks(tab, ".molehill", 110.0)
  expect molehills.size == 16
  for i, bump in Field.meadow.course().bumps {
    expect ((molehills[i].0 + molehills[i].1) / 2.0).is_near(bump, 0.1)
  }

  tab.reload()
  tab.click("Late Lunch")
  expect is_about(marks(tab, ".shade.trees", 120.0)[0], 9.0, 17.0)
  expect tab.count(css(".shade.trees")) == 3 and tab.count(css(".shade.moving")) == 2
}

test "the strip follows the ghost to the table, and the verdict's has only the sun" {
  set_time_limit(3m)
  tab = open_with_ghosts([(:garden, gold_ghost(:garden))])
  tab.click("Kitchen Garden")
  expect tab.attribute(css(".ghost-mark"), "x1") == "0"
  stand_until(tab, 10s)

  // The mark is measured in a window that's wide enough to place it within half a meter.
  use_window(tab, :desktop)
  expect is_about(marks(tab, ".ghost-mark", 100.0)[0], 24.0, 24.0)
  use_window(tab, :quick)
  hold(tab, "down", 30s)
  expect tab.attribute(css(".ghost-mark"), "x1") == "50"
  rush_to_verdict(tab)
  expect tab.count(css(".leg")) == 50 and tab.count(css(".shade, .ghost-mark")) == 0
}

test "the route has a dark bar wherever the potato smoked, even with no sun on it" {
  set_time_limit(3m)
  tab = open_garden(size: :quick)
  line_up(tab)
  tab.key_down("up")
  hold(tab, "down", 15s)
  tab.key_down("left")
  hold(tab, "down", 1s)
  wait(2s)
  expect hint(tab) == "It's scorching! Speed up, or tilt away." and gauges(tab).to_go == "96 m"

  // The bars are measured in a window where the strip has its full height.
  use_window(tab, :desktop)
  bars = tab.bounding_boxes(css(".leg.scorched"))
  expect bars.count(bar => bar.height >= 2.0) == 3
}

test "the verdict's bars are tall where the sun shone, and short under the tree" {
  set_time_limit(5m)
  tab = open_garden()
  reach_verdict(tab, () => cook_at_marked_pace(tab))

  // The tree stands at 53 m, and its shadow falls a meter short of that, on the 26th and 27th legs.
  bars = List.filled_by(
    50,
    i => tab.attribute(css(".leg:nth-child({i + 2})"), "height")?.to_float() else panic("no bar"),
  )
  expect bars[25] < 0.15 and bars[26] < 0.15

  // The rest is sunny, until the hint says that it's cooked and this driver stops aiming.
  expect (bars[..23] + bars[29..40]).all(height => height > 0.25)
}
