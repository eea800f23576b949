// The potato sizzles while the light is on it, a splash hisses, the motor hums, and bells ring for
// lunch.
import storage
import ./game
import ./rules/sunlight { light_percent }
import ./speakers { Speakers }
import ./unsaved

const bell_notes = [392.0, 523.25, 659.25, 783.99]

live muted = storage.slot("muted", false, shows_notice: false)
pub live is_muted = @muted.value

live is_audible = game.phase == :driving and game.drive.has_started() and not @is_muted
live light = if @is_audible { light_percent(game.drive.beams) } else { 0 }
live speed = if @is_audible { game.drive.cart.speed.round_to(1) } else { 0.0 }
live steam = if @is_audible and game.drive.spray_age() is some(age) { 1.0 - age } else { 0.0 }

tested claim if @is_muted { @light == 0 and @speed == 0.0 and @steam == 0.0 }

pub fn toggle() {
  @muted.set(not @is_muted)
  unsaved.note(:mute_setting, @muted.has_failed)
}

// A browser allows sound only after a click or a key press, so call this from one.
pub fn switch_on() { Speakers.switch_on() }

task follow_the_drive {
  restart on @light, @speed

  Speakers.sizzle(F64(@light) * 0.0012)
  Speakers.hum(min(@speed, 1.0) * 0.04, 50.0 + 18.0 * @speed)
}

task follow_the_spray {
  restart on @steam

  Speakers.hiss(@steam)
}

task ring_for_lunch {
  run while game.phase == :tasting

  if not @is_muted {
    for i, note in bell_notes[..=game.lunch().tally.verdict().stars] {
      Speakers.ring(note, 0.16 * F64(i))
    }
  }
}

task hush_the_bells {
  run while @is_muted

  Speakers.stop_bells()
}
