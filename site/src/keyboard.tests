import test_tabs { css, role, wait }
import ./testing/player {
  clock_and_skin, gauges, held, hold, is_muted, line_up, open_garden, open_menu, open_on_phone,
  screen_without_tooltip,
}
import ./testing/saves { fail_to_save_best }

fn action_in_drive(event: KeyEvent) -> Action? { action_for(try press_of(event), :driving) }

test "a key either holds a control or is a shortcut" {
  expect action_in_drive(KeyEvent { key: "r", code: "KeyR" }) == :start_over
  expect action_in_drive(KeyEvent { key: "s", code: "KeyS" }) == :hold(:brake)
}

test "on a Colemak keyboard, the brake key brakes, though it types an r" {
  expect action_in_drive(KeyEvent { key: "r", code: "KeyS" }) == :hold(:brake)
}

test "a driving key drives and does nothing else, whatever the layout has it type" {
  for (code, control) in [
    ("KeyW", Control.go),
    ("KeyS", Control.brake),
    ("KeyA", Control.tilt_left),
    ("KeyD", Control.tilt_right),
  ] {
    for typed in u8('!')..=u8('~') {
      press = press_of(KeyEvent { key: "{Char(typed)}", code }) else panic("it wasn't heard")
      for phase in Phase.all {
        expected: Action? = if phase is :choosing | :paused { none } else { :hold(control) }
        expect action_for(press, phase) == expected
      }
    }
  }
}

test "F follows the same rules as R and M" {
  for (letter, capital, shortcut) in [
    ("r", "R", Action.start_over),
    ("m", "M", :mute),
    ("f", "F", :splash),
  ] {
    event = KeyEvent { key: letter, code: "KeyE" }
    expect action_in_drive(event) == shortcut
    expect action_in_drive(KeyEvent { ..event, key: capital }) == shortcut
    expect action_in_drive(KeyEvent { ..event, code: "KeyD" }) == :hold(:tilt_right)
    for other in [
      KeyEvent { ..event, repeat: true },
      KeyEvent { ..event, key: capital, shift: true },
      KeyEvent { ..event, ctrl: true },
      KeyEvent { ..event, alt: true },
      KeyEvent { ..event, meta: true },
    ] {
      expect action_in_drive(other) is none
    }
  }
}

test "each of the eight driving keys holds its own control" with test_tabs {
  set_time_limit(2m)
  tab = open_garden()
  for (arrow, letter, pedal) in [
    ("up", "w", "Go"), ("down", "s", "Brake"), ("left", "a", "Tilt left"),
    ("right", "d", "Tilt right"),
  ] {
    for key in [arrow, letter] {
      tab.key_down(key)
      expect held(tab) == [pedal]
      tab.key_up(key)
      expect held(tab).is_empty()
    }
  }
}

test "other keys, and the browser's shortcuts, hold no control" with test_tabs {
  set_time_limit(2m)
  tab = open_garden()
  for (modifier, letter) in [("shift", "q"), ("control", "s"), ("alt", "d"), ("meta", "a")] {
    for key in [modifier, letter] { tab.key_down(key) }
    expect held(tab).is_empty()
    for key in [letter, modifier] { tab.key_up(key) }
  }
}

// Any key hides a tooltip, even one that's only repeating, so those are left out.
test "a key that's held down acts only once, whichever button has the focus" with test_tabs {
  set_time_limit(3m)
  tab = open_garden()
  for button in ["Mute", "New potato", "Pause", "Carry on", "Start over", "All fields"] {
    for key in ["escape", "m", "r", "enter", "space"] {
      if tab.is_visible("Carry on") { tab.click("Carry on") }
      if tab.is_visible("The Orchard") { tab.click("Kitchen Garden") }
      if not tab.is_visible(button) { tab.click("Pause") }
      tab.focus(button)
      tab.key_down(key)
      after_one_press = screen_without_tooltip(tab)
      tab.key_repeat(key)
      expect screen_without_tooltip(tab) == after_one_press
      tab.key_up(key)
    }
  }
}

test "the driving keys are heard while the notice has the focus" with test_tabs {
  set_time_limit(3m)
  tab = fail_to_save_best()
  tab.press("r")
  tab.key_down("up")
  tab.focus("Dismiss")
  tab.key_up("up")
  expect held(tab).is_empty()
  tab.key_down("left")
  expect held(tab) == ["Tilt left"] and tab.is_focused("Dismiss")
}

test "a control is held exactly while its key is, whichever button has the focus" with test_tabs {
  set_time_limit(4m)
  tab = open_on_phone()
  tab.set_storage_full(true)
  tab.tap("Kitchen Garden")
  tab.press("m")
  hold(tab, "up", 100ms)
  buttons = [
    "Dismiss", "Mute", "New potato", "Pause", "Splash", "Go", "Brake", "Tilt left", "Tilt right",
  ]
  expect tab.count(css("button")) == buttons.size
  for button in buttons {
    tab.key_down("up")
    tab.focus(button)
    tab.key_up("up")
    expect held(tab).is_empty()
    tab.key_down("left")
    expect held(tab) == ["Tilt left"]
    tab.key_up("left")
  }

  // The focused button goes from the page while the key is down.
  tab.key_down("up")
  tab.press_in("Dismiss", "enter")
  expect held(tab) == ["Go"] and tab.count(role(:alert)) == 0
  tab.key_up("up")
  expect held(tab).is_empty()
}

test "the two tilting keys cancel out, and Brake beats Go but lets the clock run" with test_tabs {
  set_time_limit(2m)
  tab = open_garden(size: :quick)
  line_up(tab)
  for key in ["left", "right"] { tab.key_down(key) }
  wait(2s)
  expect held(tab) == ["Tilt left", "Tilt right"] and gauges(tab).sun == "Sun 100%"
  expect tab.texts(css(".elapsed")) == ["0.0 s"]
  for key in ["left", "right"] { tab.key_up(key) }

  for key in ["down", "up"] { tab.key_down(key) }
  wait(2s)
  expect clock_and_skin(tab) == ["2.0 s", "Skin 113°C"]
  expect gauges(tab).pace == "Pace 0 km/h" and gauges(tab).to_go == "100 m"
}

test "on the menu, the game's keys do nothing, and Enter opens the garden" with test_tabs {
  set_time_limit(2m)
  tab = open_menu()
  for key in ["r", "m", "f", "escape"] { tab.press(key) }
  tab.key_down("up")
  expect tab.count(css(".menu")) == 1 and tab.stored_keys(:local).is_empty()
  tab.press("enter")
  expect tab.texts(css("h1, .elapsed")) == ["Kitchen Garden", "0.0 s"]
  expect not is_muted(tab) and held(tab).is_empty()
}

test "Shift doesn't stop a driving key, and Ctrl doesn't stop its release" with test_tabs {
  set_time_limit(2m)
  tab = open_garden(size: :quick)
  for key in ["shift", "w"] { tab.key_down(key) }
  expect held(tab) == ["Go"]
  for key in ["w", "shift"] { tab.key_up(key) }

  for key in ["w", "control"] { tab.key_down(key) }
  expect held(tab) == ["Go"]
  tab.key_up("w")
  expect held(tab).is_empty()
}

test "R lets go of a driving key, until that key repeats" with test_tabs {
  set_time_limit(2m)
  tab = open_garden(size: :quick)
  line_up(tab)
  tab.key_down("up")
  wait(1s)
  tab.press("r")
  wait(1s)
  expect held(tab).is_empty() and tab.texts(css(".elapsed")) == ["0.0 s"]
  tab.key_repeat("up")
  expect held(tab) == ["Go"]
  wait(1s)
  expect clock_and_skin(tab) == ["1.0 s", "Skin 61°C"]
}
