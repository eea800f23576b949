import test_tabs { css }
import ../testing/player { held, open_garden }

with test_tabs

test "each pedal holds its own control" {
  set_time_limit(2m)
  tab = open_garden()
  for pedal in ["Go", "Brake", "Tilt left", "Tilt right"] {
    tab.finger_down(pedal, 20.0, 20.0)
    expect held(tab) == [pedal]
    tab.finger_up()
    expect held(tab).is_empty()
  }
}

test "a control stays held until the last key or finger on it lets go" {
  tab = open_garden()
  tab.key_down("up")
  tab.key_down("w")
  tab.finger_down("Go", 20.0, 20.0)
  tab.finger_down("Tilt left", 20.0, 20.0, finger: 2)
  tab.key_up("up")
  tab.finger_up()
  expect held(tab) == ["Tilt left", "Go"]
  tab.key_up("w")
  expect held(tab) == ["Tilt left"]
  tab.cancel_touch()
  expect held(tab).is_empty()
}

test "a pedal is released even if the mouse has slid off it" {
  tab = open_garden()
  tab.hover("Brake")
  tab.pointer_down()
  tab.point_at(css(".stage"), 600.0, 200.0)
  expect held(tab) == ["Brake"]
  tab.pointer_up()
  expect held(tab).is_empty()
}
