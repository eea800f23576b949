import test_tabs { css, role }
import ./testing/player { held, hold, open_garden, open_on_phone, screen_without_tooltip }
import ./testing/saves { fail_to_save_best }

fn Keyboard.held(self) -> List<Control> { Control.all.filter(control => @is_holding(control)) }

// The page gives each key to both of these.
fn Keyboard.press(edit self, event: KeyEvent) -> Shortcut? {
  _ = @hold(event)
  @shortcut_for(event)
}

test "a key either holds a control or is a shortcut" {
  var keys = Keyboard()
  expect keys.press(KeyEvent { key: "r", code: "KeyR" }) == :start_over and keys.held().is_empty()
  expect keys.press(KeyEvent { key: "s", code: "KeyS" }) is none and keys.held() == [:brake]
}

test "on a Colemak keyboard, the brake key brakes, though it types an r" {
  var keys = Keyboard()
  expect keys.press(KeyEvent { key: "r", code: "KeyS" }) is none
  expect keys.held() == [:brake]
}

test "a driving key drives and does nothing else, whatever the layout has it type" {
  for (code, control) in [
    ("KeyW", Control.go),
    ("KeyS", Control.brake),
    ("KeyA", Control.tilt_left),
    ("KeyD", Control.tilt_right),
  ] {
    for typed in u8('!')..=u8('~') {
      var keys = Keyboard()
      event = KeyEvent { key: "{Char(typed)}", code }
      expect keys.shortcut_for(event) is none and keys.held().is_empty()
      expect keys.press(event) is none and keys.held() == [control]
      keys.release(code)
      expect keys.held().is_empty()
    }
  }
}

test "F follows the same rules as R and M" {
  for (letter, capital, shortcut) in [
    ("r", "R", Shortcut.start_over),
    ("m", "M", :mute),
    ("f", "F", :splash),
  ] {
    var keys = Keyboard()
    event = KeyEvent { key: letter, code: "KeyE" }
    expect keys.press(event) == shortcut and keys.held().is_empty()
    expect keys.press(KeyEvent { ..event, key: capital }) == shortcut
    for other in [
      KeyEvent { ..event, repeat: true },
      KeyEvent { ..event, ctrl: true },
      KeyEvent { ..event, alt: true },
      KeyEvent { ..event, meta: true },
      KeyEvent { ..event, code: "KeyD" },
    ] {
      expect keys.press(other) is none
    }
  }
}

test "each of the eight driving keys holds its own control" with test_tabs {
  set_time_limit(2m)
  tab = open_garden()
  for (arrow, letter, pedal) in [
    ("up", "w", "Go"), ("down", "s", "Brake"), ("left", "a", "Tilt left"),
    ("right", "d", "Tilt right"),
  ] {
    for key in [arrow, letter] {
      tab.key_down(key)
      expect held(tab) == [pedal]
      tab.key_up(key)
      expect held(tab).is_empty()
    }
  }
}

test "other keys, and the browser's shortcuts, hold no control" with test_tabs {
  set_time_limit(2m)
  tab = open_garden()
  for (modifier, letter) in [("shift", "q"), ("control", "s"), ("alt", "d"), ("meta", "a")] {
    for key in [modifier, letter] { tab.key_down(key) }
    expect held(tab).is_empty()
    for key in [letter, modifier] { tab.key_up(key) }
  }
}

// Any key hides a tooltip, even one that's only repeating, so those are left out.
test "a key that's held down acts only once, whichever button has the focus" with test_tabs {
  set_time_limit(3m)
  tab = open_garden()
  for button in ["Mute", "New potato", "Pause", "Carry on", "Start over", "All fields"] {
    for key in ["escape", "m", "r", "enter", "space"] {
      if tab.is_visible("Carry on") { tab.click("Carry on") }
      if tab.is_visible("The Orchard") { tab.click("Kitchen Garden") }
      if not tab.is_visible(button) { tab.click("Pause") }
      tab.focus(button)
      tab.key_down(key)
      after_one_press = screen_without_tooltip(tab)
      tab.key_repeat(key)
      expect screen_without_tooltip(tab) == after_one_press
      tab.key_up(key)
    }
  }
}

test "the driving keys are heard while the notice has the focus" with test_tabs {
  set_time_limit(3m)
  tab = fail_to_save_best()
  tab.press("r")
  tab.key_down("up")
  tab.focus("Dismiss")
  tab.key_up("up")
  expect held(tab).is_empty()
  tab.key_down("left")
  expect held(tab) == ["Tilt left"] and tab.is_focused("Dismiss")
}

test "a control is held exactly while its key is, whichever button has the focus" with test_tabs {
  set_time_limit(4m)
  tab = open_on_phone()
  tab.set_storage_full(true)
  tab.tap("Kitchen Garden")
  tab.press("m")
  hold(tab, "up", 100ms)
  buttons = [
    "Dismiss", "Mute", "New potato", "Pause", "Splash", "Go", "Brake", "Tilt left", "Tilt right",
  ]
  expect tab.count(css("button")) == buttons.size
  for button in buttons {
    tab.key_down("up")
    tab.focus(button)
    tab.key_up("up")
    expect held(tab).is_empty()
    tab.key_down("left")
    expect held(tab) == ["Tilt left"]
    tab.key_up("left")
  }

  // The focused button goes from the page while the key is down.
  tab.key_down("up")
  tab.press_in("Dismiss", "enter")
  expect held(tab) == ["Go"] and tab.count(role(:alert)) == 0
  tab.key_up("up")
  expect held(tab).is_empty()
}
