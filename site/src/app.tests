import test_tabs { BrowserTab, css, role, wait }
import ./paint/skin { lumpy }
import ./rules/drivers { at_gate, lunch, saved_best, saved_bests }
import ./rules/farm { Field }
import ./rules/patches { Place, places }
import ./rules/potato { Doneness, celsius }
import ./testing/drives { follow_hints, keys_for, number_in, reach_verdict, rush_to_verdict }
import ./testing/player {
  Readings, expect_counts_in_sight_in_small_windows, gauges, held, hint, hold, line_up,
  lined_up_at_gate, open_field, open_garden, open_menu, use_window,
}
import ./testing/saves { MenuBest, expect_bests_on_menu, open_with_saved, store_bests }

with test_tabs

const titles: List<Text> = [
  "Kitchen Garden", "The Orchard", "Molehill Meadow", "Windmill Hill", "Late Lunch",
]

test "lining the dish up lights the potato, but doesn't start it cooking" {
  tab = open_garden()
  expect hint(tab) == "Tilt right to face the sun →"
  hold(tab, "right", 800ms)
  expect hint(tab) == "← Tilt left to face the sun" and gauges(tab).sun == "Sun 0%"
  expect tab.color_at(css(".close-up"), 45.0, 6.0).a == 0

  hold(tab, "a", 500ms)
  wait(2s)
  expect hint(tab) == "Lined up. Press Go to start cooking."
  expect gauges(tab) == lined_up_at_gate("100 m")
  expect tab.color_at(css(".close-up"), 45.0, 6.0).a > 80
}

test "dragging tilts the dish, and hovering doesn't" {
  tab = open_garden()
  tab.point_at(css(".stage"), 100.0, 300.0)
  tab.point_at(css(".stage"), 600.0, 300.0)
  tab.pointer_down()
  tab.point_at(css(".stage"), 650.0, 300.0)
  tab.pointer_up()
  tab.point_at(css(".stage"), 900.0, 300.0)
  wait(200ms)
  expect gauges(tab).sun == "Sun 100%"
}

test "a drag goes on tilting the dish after another finger taps the picture" {
  tab = open_garden()
  tab.finger_down(css(".stage"), 100.0, 300.0)
  tab.finger_down(css(".stage"), 1200.0, 450.0, finger: 2)
  tab.finger_up(finger: 2)
  tab.finger_move(css(".stage"), 150.0, 300.0)
  wait(200ms)
  expect gauges(tab).sun == "Sun 100%"
}

test "a finger drags the dish, wherever and whenever another one touches" {
  set_time_limit(3m)
  tab = open_garden()
  for (target, x, y) in [(css(".stage"), 1200.0, 450.0), (role(:button, "Brake"), 20.0, 20.0)] {
    for order in [
      "grab touch", "touch grab", "grab touch lift", "touch grab lift", "touch lift grab",
    ] {
      tab.press("r")
      expect gauges(tab).sun != "Sun 100%"
      for move in order.words() {
        match move {
          "grab" => tab.finger_down(css(".stage"), 100.0, 300.0)
          "touch" => tab.finger_down(target, x, y, finger: 2)
          else => tab.finger_up(finger: 2)
        }
      }

      tab.finger_move(css(".stage"), 150.0, 300.0)
      wait(100ms)
      expect gauges(tab).sun == "Sun 100%"
      tab.cancel_touch()
    }
  }
}

test "standing in the sun blackens the side that faces the mirror, until R brings a new potato" {
  set_time_limit(3m)
  tab = open_garden()
  line_up(tab)
  tab.key_down("down")
  hold(tab, "up", 1s)
  expect hint(tab) == "The spit has stopped. Keep rolling!"
  wait(9s)
  expect hint(tab) == "It's scorching! Speed up, or tilt away."
  expect tab.count(css(".leg.scorched")) == 1
  across = [28.0, 34.0, 40.0, 46.0, 52.0, 58.0]
  expect across.any(x => tab.color_at(css(".close-up"), x, 65.0).r < 110)
  expect across.all(x => tab.color_at(css(".close-up"), x, 27.0).r >= 110)

  tab.press("r")
  expect gauges(tab).skin == "Skin 20°C" and tab.count(css(".leg.scorched")) == 0
}

test "the route has a dark bar wherever the potato smoked, even with no sun on it" {
  set_time_limit(3m)
  tab = open_garden(size: :quick)
  line_up(tab)
  tab.key_down("up")
  hold(tab, "down", 15s)
  tab.key_down("left")
  hold(tab, "down", 1s)
  wait(2s)
  expect hint(tab) == "It's scorching! Speed up, or tilt away." and gauges(tab).to_go == "96 m"

  // The bars are measured in a window where the strip has its full height.
  use_window(tab, :desktop)
  bars = tab.bounding_boxes(css(".leg.scorched"))
  expect bars.count(bar => bar.height >= 2.0) == 3
}

test "the Middle gauge says so once the middle has burnt" {
  set_time_limit(5m)
  tab = open_garden(size: :quick)
  line_up(tab)
  tab.key_down("down")
  hold(tab, "up", 48s)
  expect gauges(tab).middle == "Middle done"
  wait(12s)
  expect gauges(tab).middle == "Middle burnt"
}

test "the Skin gauge follows the skin as it cools, though the flesh stays hotter" {
  set_time_limit(3m)
  tab = open_field("Windmill Hill", size: :quick)
  var drive = at_gate(:mill)
  tab.key_down("down")
  hold(tab, "up", 25s)
  drive.advance([:go, :brake], 25_000)
  hold(tab, "left", 10s)
  drive.advance([:tilt_left, :brake], 10_000)
  degrees = drive.potato.patches.map(patch => celsius(patch.heat))
  skin = degrees[64..].max() else panic("it has a skin")
  expect degrees.any(flesh => flesh > skin + 5)
  expect gauges(tab).skin == "Skin {skin}°C"
}

test "the green band on the Pace gauge is around the field's own pace" {
  set_time_limit(2m)
  tab = open_field("The Orchard")
  (scale, band) = (tab.bounding_box(css(".pace .scale")), tab.bounding_box(css(".pace .band")))

  // The scale runs up to 6 m/s, and the orchard's pace is 1.7.
  expect ((band.x - scale.x) / scale.width * 6.0).is_near(1.3, 0.02)
  expect (band.width / scale.width * 6.0).is_near(0.8, 0.02)
}

test "the coach objects gently past the green band, then urgently, but not in the shade" {
  set_time_limit(3m)
  tab = open_garden(size: :quick)
  line_up(tab)
  for (time, pace, words, urgent_hints) in [
    (1s, "Pace 8 km/h", "Sizzling. Tap Go to hold a steady pace.", 0),
    (300ms, "Pace 11 km/h", "A bit fast. Ease back to the green.", 0),
    (500ms, "Pace 15 km/h", "Too fast to cook. Ease off.", 1),
  ] {
    hold(tab, "up", time)
    expect gauges(tab).pace == pace and hint(tab) == words
    expect tab.count(css(".hint.urgent")) == urgent_hints
  }

  // The tree's shade is 52 m from the gate.
  while number_in(gauges(tab).to_go) > 48 {
    keys = keys_for(hint(tab), gauges(tab).pace, 15)
    for key in keys { tab.key_down(key) }
    wait(100ms)
    for key in keys { tab.key_up(key) }
  }

  expect number_in(gauges(tab).pace) >= 14 and hint(tab) == "In the shade. Hurry through!"
  expect tab.count(css(".hint.urgent")) == 0
}

// Each thing that the Middle gauge said, in turn.
fn middle_readings(looks: [Readings]) -> List<Text> {
  var readings = List<Text>()
  for look in looks {
    reading = look.middle.strip_prefix("Middle ") else panic("it has no label")
    if readings.last() != reading { readings.push(reading) }
  }

  readings
}

// Looks at the middle of a patch in the right half of the potato, and judges it by its color.
fn seen_on_plate(tab: BrowserTab, place: Place) -> Doneness {
  spot = lumpy(place.angle(), (F64(place.ring) + 0.5) / 5.0)
  color = tab.color_at(css(".stage"), 503.0 - 120.0 * spot.y, 400.0 + 160.0 * spot.x)
  if color.r < 130 { :burnt } else if color.g > color.r { :raw } else { :done }
}

fn counts_on_plate(tab: BrowserTab) -> List<Text> {
  // A window that has changed its size is painted on the next frame.
  wait(100ms)
  plate = places.map(place => seen_on_plate(tab, place))
  Doneness.all.map(doneness => "{plate.count(seen => seen == doneness)} {doneness.name}")
}

test "following the hints at the marked pace cooks a perfect potato" {
  set_time_limit(5m)
  tab = open_garden()
  line_up(tab)
  var readings = List<Text>()
  reach_verdict(tab, () => { readings = middle_readings(follow_hints(tab, 8)) })
  expect tab.texts(css("h1")) == ["A perfect potato"] and tab.count(css(".earned")) == 3
  expect tab.texts(css(".counts li")) == ["0 raw", "100 done", "0 burnt"]
  expect counts_on_plate(tab) == ["0 raw", "100 done", "0 burnt"]
  expect tab.is_visible("Your best")
  expect_counts_in_sight_in_small_windows(tab)

  // It isn't their best while another tab has saved a quicker one.
  saved = tab.stored(:local, "records")
  store_bests(tab, [(:garden, lunch(100, 30_000))])
  expect not tab.is_visible("Your best")
  tab.store(:local, "records", saved)

  // The middle takes at least ten seconds to cook, so it gains at most 2% between two looks.
  expect readings.first() == "raw" and readings.last() == "done"
  percents = [0] + readings[1..readings.size - 1].map(text => number_in(text.cut('%').0)) + [100]
  for i in 1..percents.size { expect 1 <= percents[i] - percents[i - 1] <= 2 }

  // The tree stands at 53 m, and its shadow falls a meter short of that, on the 26th and 27th legs.
  bars = List.filled_by(
    50,
    i => tab.attribute(css(".leg:nth-child({i + 2})"), "height")?.to_float() else panic("no bar"),
  )
  expect bars[25] < 0.15 and bars[26] < 0.15

  // The rest is sunny, until the hint says that it's cooked and this driver stops aiming.
  expect (bars[..23] + bars[29..40]).all(height => height > 0.25)

  tab.press("enter")
  expect tab.texts(css("h1")) == ["The Orchard"] and held(tab).is_empty()
  expect Readings { ..gauges(tab), sun: "Sun 100%" } == lined_up_at_gate("110 m")

  tab.reload()
  expect tab.count(css("li:first-child .earned")) == 3 and tab.count(css(".earned")) == 3
}

fn stop_and_then_rush(tab: BrowserTab) {
  line_up(tab)
  hold(tab, "up", 100ms)
  hold(tab, "down", 18s)
  readings = middle_readings(follow_hints(tab, 30))

  // The heat came from one side, so the far side of the middle starts to cook, but doesn't finish.
  expect readings.last() != "raw" and not readings.has("done")
}

test "a stop and then a rush is burnt and raw, and the plate agrees with the counts" {
  set_time_limit(5m)
  tab = open_garden()
  store_bests(tab, [(:garden, lunch(90, 41_500, burnt: 6))])
  reach_verdict(tab, () => stop_and_then_rush(tab))
  expect tab.texts(css(".time")) == ["Kitchen Garden, in 36.4 s"]
  counts = tab.texts(css(".counts li"))
  expect tab.texts(css("h1")) == ["Burnt and raw at once"] and tab.count(css(".earned")) == 0
  expect counts == counts_on_plate(tab) and counts.sum(count => number_in(count)) == 100
  expect not tab.overflows_horizontally(css(".tasting"))

  // It stood with patch 91 facing the mirror, and patch 73 facing the sky.
  expect seen_on_plate(tab, places[91]) == :burnt and seen_on_plate(tab, places[73]) == :raw
  expect places[..4].any(place => seen_on_plate(tab, place) == :raw)
  for place in places.filter(place => place.angle().sin() > 0.0) {
    expect seen_on_plate(tab, place) != :burnt
  }

  expect_counts_in_sight_in_small_windows(tab)
  tab.press("enter")
  expect tab.texts(css("h1")) == ["Kitchen Garden"]

  // It was quicker than the saved potato, but worse, so that one is still the best.
  tab.reload()
  expect tab.texts(css("li small"))[..2] == ["Best: 90 done, in 41.5 s", "In and out of the shade"]
  expect tab.count(css(".earned")) == 2
}

test "each field's potato is kept under that field, and no other" {
  set_time_limit(5m)
  tab = open_menu()
  var menu = tab.texts(css("li small"))
  for i, title in titles {
    tab.reload()
    tab.click(title)
    rush_to_verdict(tab)
    menu[i] = "Best: 0 done, in {["18.3", "20.0", "20.2", "21.7", "21.9"][i]} s"
    expect tab.is_visible("Next field") == (i < 4) and not tab.is_visible("Your best")
    tab.click("All fields")
    expect tab.texts(css("li small")) == menu
  }
}

test "a best that another tab saves during a drive is kept too" {
  set_time_limit(3m)
  tab = open_field("The Orchard")
  store_bests(tab, [(:mill, lunch(90, 41_500, burnt: 6))], is_heard: false)
  rush_to_verdict(tab)
  tab.reload()
  expect_bests_on_menu(tab, [
    (:orchard, "Best: 0 done, in 20.0 s", 0, ""),
    (:mill, "Best: 90 done, in 41.5 s", 2, ""),
  ])
}

// The counts don't add up, or there's no time, or it's only a word.
const damaged_bests: List<Text> = [
  `{"tally":{"raw":4,"done":99,"burnt":6},"ms":50000}`,
  `{"tally":{"raw":4,"done":90,"burnt":6}}`,
  `"oops"`,
]

fn open_with_damaged_orchard(damaged: Str) -> BrowserTab {
  open_with_saved(saved_bests([
    (:garden, saved_best(lunch(90, 41_500, burnt: 6))),
    (:orchard, damaged),
    (:mill, saved_best(lunch(100, 52_000))),
  ]))
}

const garden_and_mill: List<MenuBest> = [
  (:garden, "Best: 90 done, in 41.5 s", 2, ""),
  (:mill, "Best: 100 done, in 52.0 s", 3, "Silver medal"),
]

test "a damaged best hides no other, and they outlast the next save" {
  set_time_limit(5m)
  for damaged in damaged_bests {
    tab = open_with_damaged_orchard(damaged)
    expect_bests_on_menu(tab, garden_and_mill)
    tab.click("Molehill Meadow")
    rush_to_verdict(tab)
    tab.reload()
    expect_bests_on_menu(tab, garden_and_mill + [(:meadow, "Best: 0 done, in 20.2 s", 0, "")])
    tab.close()
  }
}

test "even a poor potato takes the place of a damaged best" {
  set_time_limit(3m)
  tab = open_with_damaged_orchard(damaged_bests[0])
  tab.click("The Orchard")
  rush_to_verdict(tab)
  tab.reload()
  expect_bests_on_menu(tab, garden_and_mill + [(:orchard, "Best: 0 done, in 20.0 s", 0, "")])
}

test "a best that's quicker than any cart counts as none, and a real drive takes its place" {
  set_time_limit(3m)
  times = [(Field.garden, -5000), (:orchard, 14_999), (:meadow, 15_000), (:mill, 50_000)]
  entries = times.map(((field, ms)) => (field, saved_best(lunch(100, ms))))
  tab = open_with_saved(saved_bests(entries))
  use_window(tab, :laptop)
  var bests: List<MenuBest> = [
    (:meadow, "Best: 100 done, in 15.0 s", 3, "Gold medal"),
    (:mill, "Best: 100 done, in 50.0 s", 3, "Silver medal"),
  ]
  expect_bests_on_menu(tab, bests)

  tab.click("Kitchen Garden")
  rush_to_verdict(tab)
  tab.click("All fields")
  bests.push((:garden, "Best: 0 done, in 18.3 s", 0, ""))
  expect_bests_on_menu(tab, bests)
  tab.reload()
  expect_bests_on_menu(tab, bests)
  expect tab.stored(:local, "records")?.contains("orchard") == false
}

test "text that's too damaged to be a list of bests is set aside, and a new list begins" {
  set_time_limit(3m)
  tab = open_with_saved("oops")
  expect_bests_on_menu(tab, [])
  tab.click("Kitchen Garden")
  rush_to_verdict(tab)
  tab.reload()
  expect_bests_on_menu(tab, [(:garden, "Best: 0 done, in 18.3 s", 0, "")])
  expect tab.stored(:local, "records.unread") == "oops"
}

test "pressing things at random breaks nothing" {
  set_time_limit(5m)
  tab = open_garden(size: :picture)
  tab.set_frame_rate(2)
  tab.run_random_steps(40)
}

test "a slow frame slows the game, and doesn't make it leap" {
  set_time_limit(2m)
  tab = open_garden()
  tab.set_frame_rate(1)

  // A wait ends with a frame, so there are six. They count as 0.6 s, which gives 1.44 m/s.
  hold(tab, "up", 5s)
  expect gauges(tab).pace == "Pace 5 km/h"
}

// game.stet's tested claims check that it starts again, and doesn't stay at the table.
test "the drive behind the menu earns no best" {
  set_time_limit(5m)
  tab = open_garden()
  tab.click("Pause")
  tab.click("All fields")
  use_window(tab, :quick)

  // It reaches the table in about 45 seconds.
  wait(50s)
  expect tab.count(css(".menu")) == 1 and tab.stored(:local, "records") is none
}

test "flat out is 22 km/h, and a second of Brake stops the cart" {
  set_time_limit(3m)
  tab = open_garden(size: :quick)
  line_up(tab)
  hold(tab, "up", 3s)

  // It takes just under three seconds to reach 6 m/s, and covers just over ten meters.
  expect gauges(tab).pace == "Pace 22 km/h" and gauges(tab).to_go == "90 m"
  expect hint(tab) == "Too fast to cook. Ease off."
  hold(tab, "down", 1s)
  expect gauges(tab).pace == "Pace 0 km/h"
}
