import test_tabs { BrowserTab, css, open_tab, wait }

with test_tabs

test "the farm is drawn with blue sky over green grass" {
  tab = open_tab("/")
  wait(100ms)
  sky = tab.color_at(css(".stage"), 5.0, 5.0)
  grass = tab.color_at(css(".stage"), 5.0, 795.0)
  expect sky.b > sky.g > sky.r and grass.g > max(grass.r, grass.b)
}

fn open_garden() -> BrowserTab {
  tab = open_tab("/")
  tab.set_frame_rate(10)
  tab.click("Kitchen Garden")
  wait(200ms)
  tab
}

fn held(tab: BrowserTab) -> List<Text> { tab.texts(css(".pedal[aria-pressed=true]")) }

test "each field on the menu starts its own drive" {
  tab = open_tab("/")
  for title in ["Kitchen Garden", "The Orchard", "Molehill Meadow", "Windmill Hill", "Late Lunch"] {
    tab.click(title)
    expect tab.texts(css("h1")) == [title]
    tab.click("Pause")
    tab.click("All fields")
  }
}

test "a control stays held until the last key or finger on it lets go" {
  tab = open_garden()
  tab.key_down("up")
  tab.key_down("w")
  tab.finger_down("Go", 20.0, 20.0)
  tab.finger_down("Tilt left", 20.0, 20.0, finger: 2)
  tab.key_up("up")
  tab.finger_up()
  expect held(tab) == ["Tilt left", "Go"]
  tab.key_up("w")
  expect held(tab) == ["Tilt left"]
  tab.cancel_touch()
  expect held(tab).is_empty()
}

test "a pedal is released even if the mouse has slid off it" {
  tab = open_garden()
  tab.hover("Brake")
  tab.pointer_down()
  tab.point_at(css(".stage"), 600.0, 200.0)
  expect held(tab) == ["Brake"]
  tab.pointer_up()
  expect held(tab).is_empty()
}

test "leaving the tab pauses the game, and lets go of the keys" {
  tab = open_garden()
  tab.key_down("up")
  tab.hide()
  tab.show()
  tab.click("Carry on")
  expect held(tab).is_empty()
}
