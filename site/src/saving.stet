// Keeps each field's best, and that best's ghost, in the browser. The bests are saved together, and
// each ghost has a key of its own, so that one that's damaged or doesn't fit takes nothing with it.
import storage
import ./rules/farm { Field }
import ./rules/ghost { Ghost }
import ./rules/records { Lunch, Records }
import ./rules/trail { Trail }
import ./unsaved

live records =
  storage.slot("records", Records(), from_text: Records.from_saved, shows_notice: false)

fn ghost_key(field: Field) -> Text { "ghost.{field.name}" }

pub fn best_in(field: Field) -> Lunch? { @records.value.best_in(field) }

// A tab that was frozen may not have heard of another's best.
pub fn catch_up() { @records.read_again() }

pub fn load_ghost(field: Field, best: Lunch?) -> Ghost? {
  claim if result is some(ghost) { best == ghost.lunch }

  Ghost.from_saved(try Storage.get(:local, ghost_key(field)), try best)
}

// The best is saved first, and its ghost only once that has worked, so a ghost never costs a best.
pub fn save_if_best(field: Field, lunch: Lunch, trail: Trail) {
  // Whatever the lunch, this also tries again to save an earlier best that wouldn't fit.
  is_new_best = @records.change(it => it.enter(field, lunch))
  if is_new_best and @records.has_failed { give_up_ghosts_for(field, lunch) }

  is_saved = not @records.has_failed
  if is_new_best and is_saved { replace_ghost(field, Ghost.of(lunch, trail)) }
  unsaved.note(:best, not is_saved)
}

// Gives up one ghost at a time until the best is saved, starting with its own field's.
fn give_up_ghosts_for(field: Field, best: Lunch) {
  for owner in Field.all.sorted_by(other => other != field) {
    if @records.has_failed and give_up_ghost(owner) {
      _ = @records.change(it => it.enter(field, best))
    }
  }
}

// Frees the room that a ghost takes, and returns whether it did. Blanking it first finds out
// whether the browser will take any text at all, since otherwise it would be lost for nothing.
fn give_up_ghost(field: Field) -> Bool {
  key = ghost_key(field)
  if Storage.get(:local, key) is none or not Storage.set(:local, key, "") { return false }
  _ = Storage.set(:local, key, none)
  true
}

// The old ghost goes even if there's no new one, or no room for it.
fn replace_ghost(field: Field, earned: Ghost?) {
  key = ghost_key(field)
  _ = Storage.set(:local, key, none)
  if earned is some(ghost) { _ = Storage.set(:local, key, ghost.saved_text()) }
}
