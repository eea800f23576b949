// Which controls the player is holding. Each key and each pointer is kept apart, so that letting go
// of one doesn't release a control that another still holds.
import ./rules/cart { Control }

pub type Holder = key(code: Text) | pointer(id: Int)

var holders = Map<Holder, Control>()

pub live held = Control.all.filter(control => @holders.values().has(control))

pub fn hold(holder: Holder, control: Control) { @holders[holder] = control }
pub fn release(holder: Holder) { _ = @holders.swap_remove(holder) }
pub fn release_all() { @holders.clear() }
