// What each key does, and which of the driving keys are down. Pausing on Escape is in app.stet.
import widgets/shortcuts
import ./rules/cart { Control }

pub type Shortcut = start_over | mute | splash

const commands = [
  shortcuts.Command { id: Shortcut.start_over, label: "New potato", keys: "r" },
  shortcuts.Command { id: Shortcut.mute, label: "Mute", keys: "m" },
  shortcuts.Command { id: Shortcut.splash, label: "Splash", keys: "f" },
]

// These are physical keys, so WASD is in the same place on any keyboard.
table control_for(code: Str) -> Control? {
  "ArrowUp" or "KeyW"    => :go
  "ArrowDown" or "KeyS"  => :brake
  "ArrowLeft" or "KeyA"  => :tilt_left
  "ArrowRight" or "KeyD" => :tilt_right
  else                   => none
}

pub type Keyboard { listener: shortcuts.Listener, down: Set<Text> }

pub fn Keyboard.new() -> Keyboard { Keyboard { listener: shortcuts.Listener(), down: Set() } }

pub fn Keyboard.is_holding(self, control: Control) -> Bool {
  @down.any(code => control_for(code) == control)
}

// Shortcuts go by the letter, so some layouts put one on a driving key, and there the driving wins.
pub fn Keyboard.shortcut_for(edit self, event: KeyEvent) -> Shortcut? {
  if event.repeat or control_for(event.code) is not none { return none }
  @listener.press(event, commands)
}

// Holds the key's control, and returns whether it has one.
pub fn Keyboard.hold(edit self, event: KeyEvent) -> Bool {
  if control_for(event.code) is none or event.ctrl or event.alt or event.meta { return false }
  @down.add(event.code)
  true
}

pub fn Keyboard.release(edit self, code: Str) { _ = @down.swap_remove(code) }

// Otherwise the browser presses the focused button, or closes the dialog, each time that a held key
// repeats.
pub fn ignore_repeat(event: KeyEvent) {
  if event.repeat and event.key is "Enter" | "Escape" { event.prevent_default() }
}
