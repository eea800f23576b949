// Which controls the player is holding, by key or by pointer. Each key and each finger is kept
// apart, so that letting go of one doesn't release a control that another still holds.
import ./rules/cart { Control }

var keys = Set<Text>()
var pointers = Map<Int, Control>()

pub live held = Control.all.filter(
  control => @keys.any(key => control_for(key) == control) or @pointers.values().has(control)
)

// These are physical keys, so WASD is in the same place on any keyboard.
table control_for(code: Str) -> Control? {
  "ArrowUp" or "KeyW"    => :go
  "ArrowDown" or "KeyS"  => :brake
  "ArrowLeft" or "KeyA"  => :tilt_left
  "ArrowRight" or "KeyD" => :tilt_right
  else                   => none
}

pub fn press_key(event: KeyEvent) {
  if control_for(event.code) is none or event.ctrl or event.alt or event.meta { return }
  event.prevent_default()
  @keys.add(event.code)
}

pub fn release_key(event: KeyEvent) { _ = @keys.swap_remove(event.code) }
pub fn press_pointer(id: Int, control: Control) { @pointers[id] = control }
pub fn release_pointer(id: Int) { _ = @pointers.swap_remove(id) }

pub fn release_all() {
  @keys.clear()
  @pointers.clear()
}
