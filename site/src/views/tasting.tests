import test_tabs { BrowserTab, css, wait }
import ../paint/skin { lumpy }
import ../rules/drivers { at_gate, cruiser, lunch }
import ../rules/patches { Place, places }
import ../rules/potato { Doneness }
import ../testing/drives {
  cook_at_marked_pace, drive_to_verdict, number_in, reach_verdict, rush_to_verdict,
  stop_and_then_rush,
}
import ../testing/player { gauges, held, open_garden, open_menu }
import ../testing/saves { store_bests }

with test_tabs

// Looks at the middle of a patch in the right half of the potato, and judges it by its color.
fn seen_on_plate(tab: BrowserTab, place: Place) -> Doneness {
  spot = lumpy(place.angle(), (F64(place.ring) + 0.5) / 5.0)
  color = tab.color_at(css(".stage"), 503.0 - 120.0 * spot.y, 400.0 + 160.0 * spot.x)
  if color.r < 130 { :burnt } else if color.g > color.r { :raw } else { :done }
}

fn counts_on_plate(tab: BrowserTab) -> List<Text> {
  // A window that has changed its size is painted on the next frame.
  wait(100ms)
  plate = places.map(place => seen_on_plate(tab, place))
  Doneness.all.map(doneness => "{plate.count(seen => seen == doneness)} {doneness.name}")
}

test "following the hints at the marked pace cooks a perfect potato, as the plate shows" {
  set_time_limit(5m)
  tab = open_garden()
  reach_verdict(tab, () => cook_at_marked_pace(tab))
  expect tab.texts(css("h1")) == ["A perfect potato"] and tab.count(css(".earned")) == 3
  expect tab.texts(css(".counts li")) == ["0 raw", "100 done", "0 burnt"]
  expect counts_on_plate(tab) == ["0 raw", "100 done", "0 burnt"]
}

test "a stop and then a rush is burnt and raw, and the plate agrees with the counts" {
  set_time_limit(5m)
  tab = open_garden()
  reach_verdict(tab, () => stop_and_then_rush(tab))
  expect tab.texts(css(".time")) == ["Kitchen Garden, in 36.4 s"]
  counts = tab.texts(css(".counts li"))
  expect tab.texts(css("h1")) == ["Burnt and raw at once"] and tab.count(css(".earned")) == 0
  expect counts == counts_on_plate(tab) and counts.sum(count => number_in(count)) == 100

  // It stood with patch 91 facing the mirror, and patch 73 facing the sky.
  expect seen_on_plate(tab, places[91]) == :burnt and seen_on_plate(tab, places[73]) == :raw
  expect places[..4].any(place => seen_on_plate(tab, place) == :raw)
  for place in places.filter(place => place.angle().sin() > 0.0) {
    expect seen_on_plate(tab, place) != :burnt
  }
}

test "a new best has its badge, until another tab saves a quicker one" {
  set_time_limit(3m)
  tab = open_garden()
  drive_to_verdict(tab, at_gate(:garden), cruiser(2.34))
  expect tab.is_visible("Your best")
  store_bests(tab, [(:garden, lunch(100, 30_000))])
  expect not tab.is_visible("Your best")
}

test "Enter tries again after a poor potato, whatever the best, and moves on after a good one" {
  set_time_limit(4m)
  tab = open_garden()
  store_bests(tab, [(:garden, lunch(90, 41_500, burnt: 6))])
  rush_to_verdict(tab)
  tab.press("enter")
  expect tab.texts(css("h1")) == ["Kitchen Garden"]

  drive_to_verdict(tab, at_gate(:garden), cruiser(2.34))
  tab.press("enter")
  expect tab.texts(css("h1")) == ["The Orchard"] and held(tab).is_empty()
  fresh = gauges(tab)
  expect fresh.pace == "Pace 0 km/h" and fresh.skin == "Skin 20°C"
  expect fresh.middle == "Middle raw" and fresh.to_go == "110 m"
}

test "Next field leads through all five, and a rush in each is wholly raw and gets no badge" {
  set_time_limit(5m)
  tab = open_menu()
  tab.click("Kitchen Garden")
  for i, time in [
    "Kitchen Garden, in 18.3 s", "The Orchard, in 20.0 s", "Molehill Meadow, in 20.2 s",
    "Windmill Hill, in 21.7 s", "Late Lunch, in 21.9 s",
  ] {
    rush_to_verdict(tab)
    expect tab.texts(css(".time, h1, .counts .raw"))
      == ["{time}", "You could still plant it", "100 raw"]
    expect tab.is_visible("Next field") == (i < 4) and not tab.is_visible("Your best")
    if i < 4 { tab.click("Next field") }
  }
}
