import test_tabs { css, wait }
import ../rules/drivers { at_gate }
import ../testing/drives { cook_at_marked_pace, number_in, stop_and_then_rush }
import ../testing/player {
  Readings, gauges, hint, hold, line_up, lined_up_at_gate, open_field, open_garden,
}

with test_tabs

test "lining the dish up lights the potato, but doesn't start it cooking" {
  tab = open_garden()
  expect hint(tab) == "Tilt right to face the sun →"
  hold(tab, "right", 800ms)
  expect hint(tab) == "← Tilt left to face the sun" and gauges(tab).sun == "Sun 0%"
  expect tab.color_at(css(".close-up"), 45.0, 6.0).a == 0

  hold(tab, "a", 500ms)
  wait(2s)
  expect hint(tab) == "Lined up. Press Go to start cooking."
  expect gauges(tab) == lined_up_at_gate("100 m")
  expect tab.color_at(css(".close-up"), 45.0, 6.0).a > 80
}

test "standing in the sun blackens the side that faces the mirror, until R brings a new potato" {
  set_time_limit(3m)
  tab = open_garden()
  line_up(tab)
  tab.key_down("down")
  hold(tab, "up", 1s)
  expect hint(tab) == "The spit has stopped. Keep rolling!"
  wait(9s)
  expect hint(tab) == "It's scorching! Speed up, or tilt away."
  expect tab.count(css(".leg.scorched")) == 1
  across = [28.0, 34.0, 40.0, 46.0, 52.0, 58.0]
  expect across.any(x => tab.color_at(css(".close-up"), x, 65.0).r < 110)
  expect across.all(x => tab.color_at(css(".close-up"), x, 27.0).r >= 110)

  tab.press("r")
  expect gauges(tab).skin == "Skin 20°C" and tab.count(css(".leg.scorched")) == 0
}

test "the Middle gauge says so once the middle has burnt" {
  set_time_limit(5m)
  tab = open_garden(size: :quick)
  line_up(tab)
  tab.key_down("down")
  hold(tab, "up", 48s)
  expect gauges(tab).middle == "Middle done"
  wait(12s)
  expect gauges(tab).middle == "Middle burnt"
}

test "the Skin gauge follows the skin as it cools, though the flesh stays hotter" {
  set_time_limit(3m)
  tab = open_field("Windmill Hill", size: :quick)
  var drive = at_gate(:mill)
  tab.key_down("down")
  hold(tab, "up", 25s)
  drive.advance([:go, :brake], 25_000)
  hold(tab, "left", 10s)
  drive.advance([:tilt_left, :brake], 10_000)
  degrees = drive.potato.patches.map(patch => celsius(patch.heat))
  skin = degrees[64..].max() else panic("it has a skin")
  expect degrees.any(flesh => flesh > skin + 5)
  expect gauges(tab).skin == "Skin {skin}°C"
}

test "flat out is 22 km/h, and a second of Brake stops the cart" {
  set_time_limit(3m)
  tab = open_garden(size: :quick)
  line_up(tab)
  hold(tab, "up", 3s)

  // It takes just under three seconds to reach 6 m/s, and covers just over ten meters.
  expect gauges(tab).pace == "Pace 22 km/h" and gauges(tab).to_go == "90 m"
  expect hint(tab) == "Too fast to cook. Ease off."
  hold(tab, "down", 1s)
  expect gauges(tab).pace == "Pace 0 km/h"
}

test "the green band on the Pace gauge is around the field's own pace" {
  set_time_limit(2m)
  tab = open_field("The Orchard")
  (scale, band) = (tab.bounding_box(css(".pace .scale")), tab.bounding_box(css(".pace .band")))

  // The scale runs up to 6 m/s, and the orchard's pace is 1.7.
  expect ((band.x - scale.x) / scale.width * 6.0).is_near(1.3, 0.02)
  expect (band.width / scale.width * 6.0).is_near(0.8, 0.02)
}

// Each thing that the Middle gauge said, in turn.
fn middle_readings(looks: [Readings]) -> List<Text> {
  var readings = List<Text>()
  for look in looks {
    reading = look.middle.strip_prefix("Middle ") else panic("it has no label")
    if readings.last() != reading { readings.push(reading) }
  }

  readings
}

test "on a good drive, the Middle gauge climbs steadily from raw to done" {
  set_time_limit(4m)
  readings = middle_readings(cook_at_marked_pace(open_garden(size: :quick)))
  expect readings.first() == "raw" and readings.last() == "done"

  // The middle takes at least ten seconds to cook, so it gains at most 2% between two looks.
  percents = [0] + readings[1..readings.size - 1].map(text => number_in(text.cut('%').0)) + [100]
  for i in 1..percents.size { expect 1 <= percents[i] - percents[i - 1] <= 2 }
}

test "with the heat all from one side, the Middle gauge starts to climb, but never says done" {
  set_time_limit(3m)
  readings = middle_readings(stop_and_then_rush(open_garden(size: :quick)))
  expect readings.last() != "raw" and not readings.has("done")
}
