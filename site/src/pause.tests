// Pausing and carrying on. views/button.tests has how the buttons take a tap.
import test_tabs { BoundingBox, BrowserTab, css, role, wait }
import ./testing/drives { rush_to_verdict }
import ./testing/player {
  clock_and_skin, gauges, held, hold, is_muted, is_paused, line_up, open_garden, open_menu,
  open_on_phone, set_off, small_windows, spot_at, touch_at, use_window,
}

with test_tabs

test "a pause holds every gauge still" {
  set_time_limit(3m)
  tab = open_garden(size: :quick)
  line_up(tab)
  hold(tab, "up", 3s)
  before = gauges(tab)
  tab.press("escape")
  wait(2s)
  expect is_paused(tab)
  tab.press("escape")
  expect not is_paused(tab) and gauges(tab) == before and before.pace != "Pace 0 km/h"
}

test "leaving the tab pauses the game, and lets go of the keys" {
  tab = open_garden()
  tab.key_down("up")
  tab.hide()
  tab.show()
  tab.click("Carry on")
  expect held(tab).is_empty()

  // One that's really still down takes hold again as soon as it repeats.
  tab.key_repeat("up")
  expect held(tab) == ["Go"]
}

test "the game stays paused while Escape is held down" {
  tab = open_garden()
  tab.key_down("escape")
  tab.key_repeat("escape")
  expect tab.is_visible("Carry on")
}

test "one press of Escape pauses while the Pause button's tooltip shows, and a second carries on" {
  set_time_limit(2m)
  tab = open_garden()
  hold(tab, "up", 500ms)
  tab.hover("Pause")
  wait(500ms)
  expect tab.has_text(role(:tooltip), "Esc")
  tab.press("escape")
  expect is_paused(tab)
  tab.press("escape")
  expect not is_paused(tab)
}

test "each press of Escape pauses or carries on, whichever tooltip shows or is about to" {
  set_time_limit(3m)
  tab = open_garden(size: :compact)
  buttons = ["Mute", "New potato", "Pause"]
  expect tab.count(css("[data-tip]")) == buttons.size
  for by_mouse in [true, false] {
    for rest in [500ms, 100ms] {
      for button in buttons {
        if by_mouse {
          tab.hover(button)
        } else {
          tab.point_at(css(".stage"), 100.0, 100.0)
          tab.focus(button)
        }

        wait(rest)
        if rest == 500ms { expect tab.has_text(role(:tooltip), button) }

        // The key is held for long enough that a tooltip could come back before it repeats.
        for should_pause in [true, false, true, false] {
          tab.key_down("escape")
          expect is_paused(tab) == should_pause
          wait(500ms)
          tab.key_repeat("escape")
          tab.key_up("escape")
          expect is_paused(tab) == should_pause
        }
      }
    }
  }
}

test "while paused, M only mutes or unmutes, and R starts over" {
  set_time_limit(2m)
  tab = open_garden()
  hold(tab, "up", 2s)
  before = gauges(tab)
  expect before.skin != "Skin 20°C" and before.to_go != "100 m"
  tab.press("escape")
  for should_mute in [true, false, true] {
    tab.key_down("m")
    tab.key_repeat("m")
    tab.key_up("m")
    wait(200ms)
    expect is_muted(tab) == should_mute and is_paused(tab) and gauges(tab) == before
  }

  tab.key_down("r")
  expect not is_paused(tab) and gauges(tab).skin == "Skin 20°C" and gauges(tab).to_go == "100 m"

  // R is still down, and mustn't throw the new drive away too.
  hold(tab, "up", 500ms)
  tab.key_repeat("r")
  expect gauges(tab).skin != "Skin 20°C"
}

test "while paused, a driving key does nothing" {
  set_time_limit(2m)
  tab = open_garden()
  tab.press("escape")
  for key in ["up", "down", "left", "right", "w", "a", "s", "d"] { tab.key_down(key) }
  tab.click("Carry on")
  expect held(tab).is_empty()
}

fn press(tab: BrowserTab, button: Str, by_finger: Bool) {
  if by_finger { tab.tap(button) } else { tab.click(button) }
}

// Presses this point of the window, whatever is there.
fn press_at(tab: BrowserTab, x: F64, y: F64, by_finger: Bool) {
  if by_finger {
    touch_at(tab, x, y)
    tab.finger_up()
  } else {
    (target, across, down) = spot_at(tab, x, y)
    tab.point_at(target, across, down)
    tab.pointer_down()
    tab.pointer_up()
  }
}

fn press_middle(tab: BrowserTab, box: BoundingBox, by_finger: Bool) {
  press_at(tab, box.x + box.width / 2.0, box.y + box.height / 2.0, by_finger)
}

fn open_paused(by_finger: Bool) -> BrowserTab {
  tab = if by_finger { open_on_phone() } else { open_menu() }
  if not by_finger { use_window(tab, :laptop) }
  set_off(tab)
  press(tab, "Pause", by_finger)
  tab
}

test "while paused, Mute only mutes, the sky and Go do nothing, and Start over starts over" {
  set_time_limit(3m)
  by_finger = each(false, true)
  tab = open_paused(by_finger)
  before = clock_and_skin(tab)
  press_middle(tab, tab.bounding_box(css("[aria-label=Mute]")), by_finger)
  wait(5s)
  expect is_muted(tab) and is_paused(tab) and clock_and_skin(tab) == before

  press_at(tab, 20.0, 150.0, by_finger)
  press_middle(tab, tab.bounding_box(css(".pedal", text: "Go")), by_finger)
  wait(500ms)
  expect is_paused(tab) and clock_and_skin(tab) == before

  press(tab, "Start over", by_finger)
  expect clock_and_skin(tab) == ["0.0 s", "Skin 20°C"] and not is_paused(tab)
}

test "no press outside the dialog ends a pause, and the keys are still heard afterward" {
  set_time_limit(4m)
  by_finger = each(false, true)
  tab = open_paused(by_finger)
  before = clock_and_skin(tab)
  dialog = tab.bounding_box(css("dialog"))
  for box in tab.bounding_boxes(css(".top-bar > *, .dashboard > *, .pedal")) {
    if not box.overlaps(dialog) { press_middle(tab, box, by_finger) }
    expect is_paused(tab)
  }

  // These are just past each corner of the dialog.
  for x in [dialog.x - 5.0, dialog.x + dialog.width + 5.0] {
    for y in [dialog.y - 5.0, dialog.y + dialog.height + 5.0] { press_at(tab, x, y, by_finger) }
  }

  wait(500ms)
  expect is_paused(tab) and clock_and_skin(tab) == before and held(tab).is_empty()
  tab.press("m")
  expect is_muted(tab) and is_paused(tab)
  tab.press("escape")
  expect not is_paused(tab)

  // A tap, unlike a click, gave Pause no focus to get back.
  expect by_finger or tab.is_focused("Pause")
}

test "while paused, every button in sight works, apart from those that drive and splash" {
  set_time_limit(2m)
  tab = open_paused(false)
  for (width, height) in small_windows {
    tab.resize(width, height)
    dialog = tab.bounding_box(css("dialog"))
    buttons = tab.bounding_boxes(css("button:not(.pedal, .splash)"))
    expect buttons == tab.bounding_boxes(css("dialog button"))
    expect buttons.all(box => box.y + box.height <= dialog.y + dialog.height)
  }
}

test "at the verdict, neither Escape nor hiding the tab pauses, and F changes nothing" {
  set_time_limit(2m)
  tab = open_garden()
  rush_to_verdict(tab)
  tab.press("escape")
  tab.hide()
  tab.show()
  tab.press("f")
  expect not is_paused(tab)
  expect tab.texts(css(".time, .counts .raw")) == ["Kitchen Garden, in 18.3 s", "100 raw"]
}

test "Escape doesn't pause with Shift, Ctrl, Alt or Meta" {
  set_time_limit(2m)
  tab = open_garden(size: :quick)
  hold(tab, "up", 500ms)
  for modifier in ["shift", "control", "alt", "meta"] {
    tab.key_down(modifier)
    hold(tab, "escape", 100ms)
    tab.key_up(modifier)
    expect not is_paused(tab)
  }

  tab.press("escape")
  expect is_paused(tab)
}
