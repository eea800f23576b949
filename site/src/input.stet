// Which controls the player is holding, by key or by pointer. Each key and each finger is kept
// apart, so that letting go of one doesn't release a control that another still holds.
import ./keyboard { Keyboard, Shortcut }
import ./rules/cart { Control }

var keys = Keyboard()
var pointers = Map<Int, Control>()

pub live held =
  Control.all.filter(control => @keys.is_holding(control) or @pointers.values().has(control))

pub fn shortcut_for(event: KeyEvent) -> Shortcut? { @keys.shortcut_for(event) }
pub fn hold_key(event: KeyEvent) -> Bool { @keys.hold(event) }
pub fn release_key(code: Str) { @keys.release(code) }
pub fn press_pointer(id: Int, control: Control) { @pointers[id] = control }
pub fn release_pointer(id: Int) { _ = @pointers.swap_remove(id) }

pub fn release_all() {
  @keys = Keyboard()
  @pointers.clear()
}
