// What each key does on each screen, and where it's heard.
import browser
import widgets/shortcuts
import ./game { Phase }
import ./input
import ./rules/cart { Control }
import ./sound

// A key that's been pressed, as the game tells them apart.
type Press = driving_key(Control) | escape | r | m | f | repeat_of_enter_or_escape

// `swallow` only keeps the key from the browser.
type Action = hold(Control) | pause | start_over | mute | splash | swallow

// A key with no action is left to the browser. That's how Enter and Space press the focused button.
table action_for(press: Press, phase: Phase) -> Action? {
  // Otherwise each repeat would press the focused button, or close the pause dialog.
  :repeat_of_enter_or_escape | _         => :swallow
  _                          | :choosing => none
  :driving_key(_)            | :paused   => none
  :driving_key(control)      | _         => :hold(control)
  :escape                    | :driving  => :pause
  // While paused, the browser closes the dialog, which carries on.
  :escape                    | _         => none
  :r                         | _         => :start_over
  :m                         | _         => :mute
  // The game refuses a splash unless the cart is under way.
  :f                         | _         => :splash
}

// These are physical keys, so WASD is in the same place on any keyboard.
table control_for(code: Str) -> Control? {
  "ArrowUp" or "KeyW"    => :go
  "ArrowDown" or "KeyS"  => :brake
  "ArrowLeft" or "KeyA"  => :tilt_left
  "ArrowRight" or "KeyD" => :tilt_right
  else                   => none
}

fn press_of(event: KeyEvent) -> Press? {
  // A driving key only ever drives, even where the layout has it type R, M or F. Its repeats count,
  // so that it takes hold again after a pause. With Ctrl, Alt or Meta, it's the browser's.
  if control_for(event.code) is some(control) {
    return if event.ctrl or event.alt or event.meta { none } else { :driving_key(control) }
  }

  // Any other key acts once, however long it's held.
  if event.repeat {
    return if event.key is "Enter" | "Escape" { :repeat_of_enter_or_escape } else { none }
  }

  // These go by what the key types, and take no modifier, not even Shift.
  match try shortcuts.keys_of(event) {
    "escape" => :escape
    "r" => :r
    "m" => :m
    "f" => :f
    else => none
  }
}

fn hear_key_down(event: KeyboardEvent) {
  press = press_of(KeyEvent {
    key: event.key,
    code: event.code,
    repeat: event.repeat,
    shift: event.shift_key,
    ctrl: event.ctrl_key,
    alt: event.alt_key,
    meta: event.meta_key,
  }) else return

  action = action_for(press, game.phase) else return

  // Otherwise an arrow could scroll, and the Escape that opens the dialog would close it too.
  event.prevent_default()
  match action {
    :hold(control) => input.hold(:key(event.code), control)
    :pause => game.pause()
    :start_over => game.start_over()
    :mute => sound.toggle()
    :splash => game.splash()
    :swallow => return
  }
}

// Every key is heard at the window, before any element has it, so that the focus doesn't matter. A
// handler on the page would miss some, since no keydown leaves a dialog, and a tooltip keeps Escape
// to itself. Don't add one beside this, or Stet will send it copies of keys, which this hears too.
pub fn listen() {
  window.on_keydown(event => hear_key_down(event), capture: true)

  // A key lets go on any screen, whatever else is down.
  window.on_keyup(event => input.release(:key(event.code)), capture: true)
}
