fn Keyboard.held(self) -> List<Control> { Control.all.filter(control => @is_holding(control)) }

// The page gives each key to both of these.
fn Keyboard.press(edit self, event: KeyEvent) -> Shortcut? {
  _ = @hold(event)
  @shortcut_for(event)
}

test "a key either holds a control or is a shortcut" {
  var keys = Keyboard()
  expect keys.press(KeyEvent { key: "r", code: "KeyR" }) == :start_over and keys.held().is_empty()
  expect keys.press(KeyEvent { key: "s", code: "KeyS" }) is none and keys.held() == [:brake]
}

test "on a Colemak keyboard, the brake key brakes, though it types an r" {
  var keys = Keyboard()
  expect keys.press(KeyEvent { key: "r", code: "KeyS" }) is none
  expect keys.held() == [:brake]
}

test "a driving key drives and does nothing else, whatever the layout has it type" {
  for (code, control) in [
    ("KeyW", Control.go),
    ("KeyS", Control.brake),
    ("KeyA", Control.tilt_left),
    ("KeyD", Control.tilt_right),
  ] {
    for typed in u8('!')..=u8('~') {
      var keys = Keyboard()
      event = KeyEvent { key: "{Char(typed)}", code }
      expect keys.shortcut_for(event) is none and keys.held().is_empty()
      expect keys.press(event) is none and keys.held() == [control]
      keys.release(code)
      expect keys.held().is_empty()
    }
  }
}

test "F follows the same rules as R and M" {
  for (letter, capital, shortcut) in [
    ("r", "R", Shortcut.start_over),
    ("m", "M", :mute),
    ("f", "F", :splash),
  ] {
    var keys = Keyboard()
    event = KeyEvent { key: letter, code: "KeyE" }
    expect keys.press(event) == shortcut and keys.held().is_empty()
    expect keys.press(KeyEvent { ..event, key: capital }) == shortcut
    for other in [
      KeyEvent { ..event, repeat: true },
      KeyEvent { ..event, ctrl: true },
      KeyEvent { ..event, alt: true },
      KeyEvent { ..event, meta: true },
      KeyEvent { ..event, code: "KeyD" },
    ] {
      expect keys.press(other) is none
    }
  }
}
