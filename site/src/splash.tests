// Splashing by key and by button. paint/skin.tests has the spray, and sound.tests the hiss.
import test_tabs { BrowserTab, css }
import ./rules/drivers { lunch_from, saved_best, saved_bests, tilted_in_garden }
import ./testing/drives { drive_to_verdict, follow_twin }
import ./testing/player { gauges, held, hint, hold, line_up, open_garden, stand_until, use_window }

with test_tabs

fn open_lined_up() -> BrowserTab {
  tab = open_garden(size: :quick)
  line_up(tab)
  tab
}

fn time_medal_and_counts(tab: BrowserTab) -> List<Text> {
  tab.texts(css(".time, .award, .counts .done, .counts .burnt"))
}

test "one F saves a stalled potato for a medal, a best and a ghost, and other presses do nothing" {
  set_time_limit(8m)
  tab = open_lined_up()
  var twin = tilted_in_garden()
  expect tab.is_disabled("Splash")
  tab.press("f")
  follow_twin(tab, edit twin, :staller, until_ms: 25_500)
  tab.press("escape")
  before = gauges(tab).skin
  expect tab.count(css(".splash:disabled")) == 1
  tab.press("f")
  tab.press("escape")
  expect gauges(tab).skin == before and tab.is_enabled("Splash")

  follow_twin(tab, edit twin, :staller, until_ms: 26_000)
  expect gauges(tab).skin == "Skin 161°C" and hint(tab) == "It's scorching! Speed up, or tilt away."
  others = tab.texts(css(".gauge:not(.skin), .to-go, .elapsed, .goal"))
  tab.press("f")
  twin.splash()
  expect gauges(tab).skin == "Skin 80°C" and hint(tab) == "The spit has stopped. Keep rolling!"
  expect tab.texts(css(".gauge:not(.skin), .to-go, .elapsed, .goal")) == others

  follow_twin(tab, edit twin, :staller, until_ms: 27_000)
  for _ in 0..2 {
    expect gauges(tab).skin == "Skin 141°C" and tab.is_disabled("Splash")
    tab.press("f")
    tab.press("escape")
    tab.press("escape")
  }

  twin = drive_to_verdict(tab, twin, :staller)
  expect time_medal_and_counts(tab)
    == ["Kitchen Garden, in 39.0 s", "Silver medal. Gold needs 38 s.", "100 done", "0 burnt"]
  expect tab.stored(:local, "records") == saved_bests([(:garden, saved_best(lunch_from(twin)))])
  tab.click("Try again")
  expect tab.texts(css(".gap")) == ["Level"] and tab.is_disabled("Splash")
  hold(tab, "up", 100ms)
  expect tab.is_enabled("Splash")
}

test "a splash after a patch has burnt doesn't bring the medal back" {
  set_time_limit(8m)
  tab = open_lined_up()
  var twin = tilted_in_garden()
  follow_twin(tab, edit twin, :staller, until_ms: 27_000)
  expect tab.texts(css(".goal, .gauge.skin")) == ["No medal", "Skin 189°C"]
  tab.press("f")
  twin.splash()
  expect tab.texts(css(".goal, .gauge.skin")) == ["No medal", "Skin 80°C"]
  drive_to_verdict(tab, twin, :staller)
  expect time_medal_and_counts(tab)
    == ["Kitchen Garden, in 39.0 s", "Medals are for perfect potatoes.", "99 done", "1 burnt"]
}

test "a drive that a second finger splashes can win gold" {
  set_time_limit(8m)
  tab = open_lined_up()
  var twin = tilted_in_garden()
  follow_twin(tab, edit twin, :gardener, until_ms: 25_000)
  use_window(tab, :compact)
  tab.finger_down("Go", 20.0, 20.0)
  expect gauges(tab).skin == "Skin 124°C"
  tab.finger_down("Splash", 20.0, 20.0, finger: 2)
  tab.finger_up(finger: 2)
  twin.splash()
  expect gauges(tab).skin == "Skin 80°C" and held(tab) == ["Go"]
  tab.finger_up()
  drive_to_verdict(tab, twin, :gardener)
  expect time_medal_and_counts(tab)
    == ["Kitchen Garden, in 37.8 s", "Gold medal!", "100 done", "0 burnt"]
}

fn heat_new_potato(tab: BrowserTab) {
  tab.press("r")
  line_up(tab)
  stand_until(tab, 1500ms)
  expect gauges(tab).skin == "Skin 100°C" and tab.is_enabled("Splash")
}

test "the button works while a finger holds any pedal, even if the second finger slides" {
  set_time_limit(3m)
  tab = open_garden(size: :compact)
  for pedal in ["Go", "Brake", "Tilt left", "Tilt right"] {
    heat_new_potato(tab)
    tab.finger_down(pedal, 20.0, 20.0)
    tab.finger_down("Splash", 20.0, 20.0, finger: 2)
    tab.finger_move(css(".stage"), 400.0, 100.0, finger: 2)
    tab.finger_up(finger: 2)
    expect gauges(tab).skin == "Skin 80°C" and tab.is_disabled("Splash") and held(tab) == [pedal]
    tab.finger_up()
    expect held(tab).is_empty()
  }
}

test "a click, a tap, Enter or Space works the button, and the driving keys are still heard" {
  set_time_limit(3m)
  tab = open_garden(size: :compact)
  for way in ["click", "tap", "enter", "space"] {
    heat_new_potato(tab)
    tab.key_down("up")
    match way {
      "click" => tab.click("Splash")
      "tap" => tab.tap("Splash")
      else => tab.press_in("Splash", way)
    }

    expect gauges(tab).skin == "Skin 80°C" and tab.is_disabled("Splash") and held(tab) == ["Go"]
    tab.key_up("up")
    tab.key_down("down")
    expect held(tab) == ["Brake"]
    tab.key_up("down")
  }
}

test "a press that began at the gate, or a right click, doesn't use the splash up" {
  set_time_limit(2m)
  tab = open_garden(size: :compact)
  tab.key_down("f")
  button = tab.bounding_box(css(".splash"))
  tab.point_at(css("main"), button.x + 20.0, button.y + 20.0)
  tab.pointer_down()
  hold(tab, "up", 500ms)
  tab.key_repeat("f")
  tab.pointer_up()
  tab.right_click("Splash")
  expect tab.is_enabled("Splash")
}

test "an unused splash isn't carried over to the next potato" {
  set_time_limit(2m)
  tab = open_lined_up()
  heat_new_potato(tab)
  heat_new_potato(tab)
  tab.press("f")
  expect gauges(tab).skin == "Skin 80°C" and tab.is_disabled("Splash")
}
