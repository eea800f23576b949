// Keeps each field's ghost in the browser. Each has a key of its own, apart from the bests, so that
// one that's damaged or doesn't fit takes nothing else with it.
import ./rules/farm { Field }
import ./rules/ghost { Ghost }
import ./rules/records { Lunch }

fn key_for(field: Field) -> Text { "ghost.{field.name}" }

pub fn load(field: Field, best: Lunch?) -> Ghost? {
  claim if result is some(ghost) { best == ghost.lunch }

  Ghost.from_saved(try Storage.get(:local, key_for(field)), try best)
}

pub fn forget(field: Field) { _ = Storage.set(:local, key_for(field), none) }

// Frees the room that a ghost takes, and returns whether it did. Blanking it first finds out
// whether the browser will take any text at all, since otherwise it would be lost for nothing.
pub fn give_up(field: Field) -> Bool {
  key = key_for(field)
  if Storage.get(:local, key) is none or not Storage.set(:local, key, "") { return false }
  forget(field)
  true
}

// If there's no room, the field goes without.
pub fn save(field: Field, ghost: Ghost) {
  _ = Storage.set(:local, key_for(field), ghost.saved_text())
}
