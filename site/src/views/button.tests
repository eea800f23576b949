import test_tabs { BrowserTab, css, wait }
import ../player {
  clock_and_skin, held, is_muted, is_paused, open_on_phone, set_off, tap_with_second_finger,
}

with test_tabs

test "a second finger pauses and carries on, while the first holds Brake" {
  set_time_limit(2m)
  tab = open_on_phone()
  set_off(tab)
  tab.finger_down("Brake", 20.0, 20.0)
  wait(2600ms)
  tap_with_second_finger(tab, "Pause")
  wait(5s)
  expect is_paused(tab) and tab.texts(css(".elapsed")) == ["2.7 s"]
  expect tab.has_text(css(".goal"), "Gold by 38 s")
  tap_with_second_finger(tab, "Carry on")
  wait(1s)
  expect tab.texts(css(".elapsed")) == ["3.7 s"]
}

test "a second finger mutes and starts over, while the first holds Go" {
  set_time_limit(2m)
  tab = open_on_phone()
  set_off(tab)
  tab.finger_down("Go", 20.0, 20.0)
  for should_mute in [true, false] {
    tap_with_second_finger(tab, "Mute")
    wait(500ms)
    expect is_muted(tab) == should_mute and held(tab) == ["Go"]
  }

  before = clock_and_skin(tab)
  tab.finger_down("New potato", 15.0, 15.0, finger: 2)
  tab.finger_move(css(".stage"), 200.0, 200.0, finger: 2)
  tab.finger_up(finger: 2)
  expect clock_and_skin(tab) == before and held(tab) == ["Go"]
  tap_with_second_finger(tab, "New potato")
  expect clock_and_skin(tab) == ["0.0 s", "Skin 20°C"]
}

test "a lone tap, a click, Enter and Space each work Mute once" {
  set_time_limit(2m)
  tab = open_on_phone()
  set_off(tab)
  for way in ["tap", "click", "enter", "space", "tap"] {
    was_muted = is_muted(tab)
    match way {
      "tap" => tab.tap("Mute")
      "click" => tab.click("Mute")
      else => tab.press_in("Mute", way)
    }

    wait(500ms)
    expect is_muted(tab) != was_muted
  }
}

// The window is small on the way, which makes the frames quick.
fn wait_for_verdict(tab: BrowserTab) {
  tab.resize(160, 90)
  wait(21s)
  tab.resize(390, 664)
}

test "a second finger tries again, while the first is still where Go was" {
  set_time_limit(3m)
  tab = open_on_phone()
  tab.tap("Kitchen Garden")
  tab.finger_down("Go", 20.0, 20.0)
  wait_for_verdict(tab)
  expect tab.texts(css(".time")) == ["Kitchen Garden, in 18.3 s"]
  tap_with_second_finger(tab, "Try again")
  wait(500ms)
  expect clock_and_skin(tab) == ["0.0 s", "Skin 20°C"] and held(tab).is_empty()
}
