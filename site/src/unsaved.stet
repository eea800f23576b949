// What the browser wouldn't save, until it does or the player dismisses the notice.

pub type Item = best | mute_setting

var items = Set<Item>()
pub live words = words_for(@items.has(:best), @items.has(:mute_setting))

table words_for(has_best: Bool, has_mute_setting: Bool) -> Str? {
  true  | true  => "Your best and mute setting couldn't be saved on this device."
  true  | false => "Your best couldn't be saved on this device."
  false | true  => "Your mute setting couldn't be saved on this device."
  false | false => none
}

pub fn note(item: Item, has_failed: Bool) {
  if has_failed { @items.add(item) } else { _ = @items.swap_remove(item) }
}

pub fn dismiss() { @items = Set() }
