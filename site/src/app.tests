import test_tabs { BrowserTab, css, wait }
import ./paint/skin { lumpy }
import ./rules/drivers { lunch }
import ./rules/patches { Place, places }
import ./rules/potato { Doneness }
import ./testing/drives { follow_hints, number_in, reach_verdict }
import ./testing/player {
  Readings, expect_counts_in_sight_in_small_windows, gauges, held, hold, line_up, lined_up_at_gate,
  open_garden,
}
import ./testing/saves { store_bests }

with test_tabs

// Each thing that the Middle gauge said, in turn.
fn middle_readings(looks: [Readings]) -> List<Text> {
  var readings = List<Text>()
  for look in looks {
    reading = look.middle.strip_prefix("Middle ") else panic("it has no label")
    if readings.last() != reading { readings.push(reading) }
  }

  readings
}

// Looks at the middle of a patch in the right half of the potato, and judges it by its color.
fn seen_on_plate(tab: BrowserTab, place: Place) -> Doneness {
  spot = lumpy(place.angle(), (F64(place.ring) + 0.5) / 5.0)
  color = tab.color_at(css(".stage"), 503.0 - 120.0 * spot.y, 400.0 + 160.0 * spot.x)
  if color.r < 130 { :burnt } else if color.g > color.r { :raw } else { :done }
}

fn counts_on_plate(tab: BrowserTab) -> List<Text> {
  // A window that has changed its size is painted on the next frame.
  wait(100ms)
  plate = places.map(place => seen_on_plate(tab, place))
  Doneness.all.map(doneness => "{plate.count(seen => seen == doneness)} {doneness.name}")
}

test "following the hints at the marked pace cooks a perfect potato" {
  set_time_limit(5m)
  tab = open_garden()
  line_up(tab)
  var readings = List<Text>()
  reach_verdict(tab, () => { readings = middle_readings(follow_hints(tab, 8)) })
  expect tab.texts(css("h1")) == ["A perfect potato"] and tab.count(css(".earned")) == 3
  expect tab.texts(css(".counts li")) == ["0 raw", "100 done", "0 burnt"]
  expect counts_on_plate(tab) == ["0 raw", "100 done", "0 burnt"]
  expect tab.is_visible("Your best")
  expect_counts_in_sight_in_small_windows(tab)

  // It isn't their best while another tab has saved a quicker one.
  saved = tab.stored(:local, "records")
  store_bests(tab, [(:garden, lunch(100, 30_000))])
  expect not tab.is_visible("Your best")
  tab.store(:local, "records", saved)

  // The middle takes at least ten seconds to cook, so it gains at most 2% between two looks.
  expect readings.first() == "raw" and readings.last() == "done"
  percents = [0] + readings[1..readings.size - 1].map(text => number_in(text.cut('%').0)) + [100]
  for i in 1..percents.size { expect 1 <= percents[i] - percents[i - 1] <= 2 }

  // The tree stands at 53 m, and its shadow falls a meter short of that, on the 26th and 27th legs.
  bars = List.filled_by(
    50,
    i => tab.attribute(css(".leg:nth-child({i + 2})"), "height")?.to_float() else panic("no bar"),
  )
  expect bars[25] < 0.15 and bars[26] < 0.15

  // The rest is sunny, until the hint says that it's cooked and this driver stops aiming.
  expect (bars[..23] + bars[29..40]).all(height => height > 0.25)

  tab.press("enter")
  expect tab.texts(css("h1")) == ["The Orchard"] and held(tab).is_empty()
  expect Readings { ..gauges(tab), sun: "Sun 100%" } == lined_up_at_gate("110 m")

  tab.reload()
  expect tab.count(css("li:first-child .earned")) == 3 and tab.count(css(".earned")) == 3
}

fn stop_and_then_rush(tab: BrowserTab) {
  line_up(tab)
  hold(tab, "up", 100ms)
  hold(tab, "down", 18s)
  readings = middle_readings(follow_hints(tab, 30))

  // The heat came from one side, so the far side of the middle starts to cook, but doesn't finish.
  expect readings.last() != "raw" and not readings.has("done")
}

test "a stop and then a rush is burnt and raw, and the plate agrees with the counts" {
  set_time_limit(5m)
  tab = open_garden()
  store_bests(tab, [(:garden, lunch(90, 41_500, burnt: 6))])
  reach_verdict(tab, () => stop_and_then_rush(tab))
  expect tab.texts(css(".time")) == ["Kitchen Garden, in 36.4 s"]
  counts = tab.texts(css(".counts li"))
  expect tab.texts(css("h1")) == ["Burnt and raw at once"] and tab.count(css(".earned")) == 0
  expect counts == counts_on_plate(tab) and counts.sum(count => number_in(count)) == 100
  expect not tab.overflows_horizontally(css(".tasting"))

  // It stood with patch 91 facing the mirror, and patch 73 facing the sky.
  expect seen_on_plate(tab, places[91]) == :burnt and seen_on_plate(tab, places[73]) == :raw
  expect places[..4].any(place => seen_on_plate(tab, place) == :raw)
  for place in places.filter(place => place.angle().sin() > 0.0) {
    expect seen_on_plate(tab, place) != :burnt
  }

  expect_counts_in_sight_in_small_windows(tab)
  tab.press("enter")
  expect tab.texts(css("h1")) == ["Kitchen Garden"]

  // It was quicker than the saved potato, but worse, so that one is still the best.
  tab.reload()
  expect tab.texts(css("li small"))[..2] == ["Best: 90 done, in 41.5 s", "In and out of the shade"]
  expect tab.count(css(".earned")) == 2
}

test "pressing things at random breaks nothing" {
  set_time_limit(5m)
  tab = open_garden(size: :picture)
  tab.set_frame_rate(2)
  tab.run_random_steps(40)
}
