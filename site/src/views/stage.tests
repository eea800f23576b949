import test_tabs { BrowserTab, css, role, wait }
import ../testing/drives { rush_to_verdict }
import ../testing/player { gauges, held, hold, is_paused, open_garden, open_on_phone }

with test_tabs

// A test's zoom ends as its last finger lifts, so this leaves both down. For the same reason, no
// test can go on to pinch the picture.
fn zoom_in(tab: BrowserTab) {
  tab.finger_down(css(".paper"), 60.0, 10.0)
  tab.finger_down(css(".paper"), 160.0, 10.0, finger: 2)
  tab.finger_move(css(".paper"), 230.0, 10.0, finger: 2)
  wait(200ms)
}

fn lift_both(tab: BrowserTab) {
  tab.finger_up(finger: 2)
  tab.finger_up()
  wait(200ms)
}

fn can_pinch_picture(tab: BrowserTab) -> Bool {
  tab.attribute(css(".stage"), "style")?.contains("touch-action: pinch-zoom") else false
}

test "a drive that opens zoomed in lets the picture be pinched" {
  set_time_limit(2m)
  tab = open_on_phone()
  for (width, height) in [(390, 664), (740, 340)] {
    tab.resize(width, height)
    tab.reload()
    zoom_in(tab)
    tab.press_in("Kitchen Garden", "enter")
    expect tab.is_visible("Pause") and can_pinch_picture(tab)
    lift_both(tab)
    expect not can_pinch_picture(tab)
  }
}

test "the picture can be pinched exactly while the page is zoomed, wherever that was done" {
  set_time_limit(4m)
  tab = open_on_phone()
  tab.tap("Kitchen Garden")
  for sheet in [".pause", ".tasting", ".menu"] {
    match sheet {
      ".pause" => tab.press("escape")
      ".tasting" => rush_to_verdict(tab, size: :phone)
      else => {
        tab.press("escape")
        tab.click("All fields")
      }
    }

    expect tab.is_visible(css(sheet)) and not can_pinch_picture(tab)
    zoom_in(tab)
    expect can_pinch_picture(tab)

    // Each sheet opens with the focus on a button that leads to a drive.
    tab.press("enter")
    expect tab.is_visible("Go") and not is_paused(tab) and can_pinch_picture(tab)
    lift_both(tab)
    expect not can_pinch_picture(tab)
  }
}

test "a finger that keeps still on a button during a pinch doesn't press it" {
  set_time_limit(2m)
  tab = open_on_phone()
  tab.tap("Kitchen Garden")
  tab.tap("Pause")
  tab.finger_down(css(".pause"), 60.0, 40.0)
  tab.finger_down("Carry on", 15.0, 15.0, finger: 2)
  tab.finger_move(css(".pause"), 60.0, -60.0)
  lift_both(tab)
  expect is_paused(tab)
}

test "with a finger on Go, a second one drags the dish as a mouse does, and nothing zooms" {
  set_time_limit(2m)
  tab = open_on_phone()
  tab.tap("Kitchen Garden")
  tab.point_at(css(".stage"), 100.0, 200.0)
  tab.pointer_down()
  tab.point_at(css(".stage"), 130.0, 200.0)
  tab.pointer_up()
  tab.key_down("up")
  wait(200ms)
  tab.key_up("up")
  by_mouse = gauges(tab)

  tab.press("r")
  tab.finger_down("Go", 20.0, 20.0)
  tab.finger_down(css(".stage"), 100.0, 200.0, finger: 2)
  tab.finger_move(css(".stage"), 130.0, 200.0, finger: 2)
  wait(200ms)
  expect gauges(tab) == by_mouse and by_mouse.sun == "Sun 100%"
  expect held(tab) == ["Go"] and not can_pinch_picture(tab)
}

test "dragging tilts the dish, and hovering doesn't" {
  tab = open_garden()
  tab.point_at(css(".stage"), 100.0, 300.0)
  tab.point_at(css(".stage"), 600.0, 300.0)
  tab.pointer_down()
  tab.point_at(css(".stage"), 650.0, 300.0)
  tab.pointer_up()
  tab.point_at(css(".stage"), 900.0, 300.0)
  wait(200ms)
  expect gauges(tab).sun == "Sun 100%"
}

test "a drag goes on tilting the dish after another finger taps the picture" {
  tab = open_garden()
  tab.finger_down(css(".stage"), 100.0, 300.0)
  tab.finger_down(css(".stage"), 1200.0, 450.0, finger: 2)
  tab.finger_up(finger: 2)
  tab.finger_move(css(".stage"), 150.0, 300.0)
  wait(200ms)
  expect gauges(tab).sun == "Sun 100%"
}

test "a finger drags the dish, wherever and whenever another one touches" {
  set_time_limit(3m)
  tab = open_garden()
  for (target, x, y) in [(css(".stage"), 1200.0, 450.0), (role(:button, "Brake"), 20.0, 20.0)] {
    for order in [
      "grab touch", "touch grab", "grab touch lift", "touch grab lift", "touch lift grab",
    ] {
      tab.press("r")
      expect gauges(tab).sun != "Sun 100%"
      for move in order.words() {
        match move {
          "grab" => tab.finger_down(css(".stage"), 100.0, 300.0)
          "touch" => tab.finger_down(target, x, y, finger: 2)
          else => tab.finger_up(finger: 2)
        }
      }

      tab.finger_move(css(".stage"), 150.0, 300.0)
      wait(100ms)
      expect gauges(tab).sun == "Sun 100%"
      tab.cancel_touch()
    }
  }
}

test "a slow frame slows the game, and doesn't make it leap" {
  set_time_limit(2m)
  tab = open_garden()
  tab.set_frame_rate(1)

  // A wait ends with a frame, so there are six. They count as 0.6 s, which gives 1.44 m/s.
  hold(tab, "up", 5s)
  expect gauges(tab).pace == "Pace 5 km/h"
}
