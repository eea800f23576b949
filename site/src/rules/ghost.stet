// A best drive, kept to race against.
import fnv
import json { Json }
import ./cart { Cart }
import ./records { Lunch }
import ./trail { Trail, longest_trail_ms }

// A best only falls to a better lunch, so the lunch says which best this is the ghost of.
pub type Ghost { pub readonly lunch: Lunch, trail: Trail }
Ghost is Json { is_saved = true }

pub fn Ghost.of(lunch: Lunch, trail: Trail) -> Ghost? {
  claim (result is not none) == (lunch.tally.done >= 60 and lunch.ms <= 5 * 60 * 1000)
  claim if result is some(ghost) { ghost.lunch == lunch and ghost.trail == trail }

  if lunch.tally.verdict().stars == 0 or lunch.ms > longest_trail_ms { return none }
  Ghost { lunch, trail }
}

pub fn Ghost.cart_at(self, ms: Int) -> Cart { @trail.cart_at(ms) }

// Most of a ghost is digits, and JSON alone wouldn't notice that one had changed.
fn checksum(body: Str) -> Text { "{fnv.hash_32(body.bytes)}" }

pub fn Ghost.saved_text(self) -> Text {
  body = json.encode(self)
  "{checksum(body)} {body}"
}

// Returns none if the text is damaged, or is the ghost of some other drive than `best`.
pub fn Ghost.from_saved(text: Str, best: Lunch) -> Ghost? {
  claim if result is some(ghost) { ghost.lunch == best }

  (sum, some(body)) = text.cut(' ') else return none
  if sum != checksum(body) { return none }
  ghost = try json.try_decode<Ghost>(body)
  if ghost.lunch == best { ghost } else { none }
}

// `lead` is how far the player is in front of the ghost.
pub fn gap_words(lead: F64) -> Text {
  meters = lead.abs().round().to_int_clamped()
  if meters == 0 { return "Level" }
  if lead > 0.0 { "{meters} m ahead" } else { "{meters} m behind" }
}
