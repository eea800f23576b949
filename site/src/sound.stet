// The potato sizzles while the light is on it, the motor hums, and bells ring for lunch.
import browser
import random
import storage
import ./game
import ./rules/sunlight { light_percent }

const bell_notes = [392.0, 523.25, 659.25, 783.99]

data Speakers { context: AudioContext, sizzle: GainNode, hum: GainNode, motor: OscillatorNode }

var speakers: Speakers? = none

live muted = storage.slot("muted", false)
pub live is_muted = @muted.value

live is_audible = game.phase == :driving and game.drive.has_started() and not @is_muted
live light = if @is_audible { light_percent(game.drive.beams) } else { 0 }
live speed = if @is_audible { game.drive.cart.speed.round_to(1) } else { 0.0 }

pub fn toggle() { @muted.set(not @is_muted) }

// A browser allows sound only after a click or a key press, so call this from one.
pub fn switch_on() {
  if @speakers is not none or not window.supports("AudioContext") { return }
  context = AudioContext()
  frying = AudioBufferSourceNode(context, buffer: crackle(), loop_value: true)
  motor = OscillatorNode(context, type: :triangle)
  @speakers = Speakers { context, sizzle: play(context, frying), hum: play(context, motor), motor }
}

// Starts a source in silence, and returns its volume control.
fn play(context: AudioContext, source: AudioScheduledSourceNode) -> GainNode {
  volume = GainNode(context, gain: 0.0)
  source.connect(volume)
  volume.connect(context.destination)
  source.start()
  volume
}

// Two seconds of soft hiss, with pops in it that die away quickly.
fn crackle() -> AudioBuffer {
  rate = 22_050
  var rng = random.new(1), pop = 0.0, samples = List<F32>()
  for _ in 0..2 * rate {
    pop = if rng.chance(0.002) { 0.8 * rng.float() } else { pop * 0.97 }
    samples.push(F32((2.0 * rng.float() - 1.0) * (0.12 + pop)))
  }

  buffer = AudioBuffer(length: samples.size, sample_rate: rate)
  buffer.copy_to_channel(samples, 0)
  buffer
}

task follow_the_drive {
  restart on @light, @speed

  if @speakers is some(speakers) {
    now = speakers.context.current_time
    speakers.sizzle.gain.set_target_at_time(F64(@light) * 0.0012, now, 0.08)
    speakers.hum.gain.set_target_at_time(min(@speed, 1.0) * 0.04, now, 0.08)
    speakers.motor.frequency.set_target_at_time(50.0 + 18.0 * @speed, now, 0.08)
  }
}

task ring_for_lunch {
  run while game.phase == :tasting

  if @speakers is some(speakers) and not @is_muted {
    for i, note in bell_notes[..=game.lunch().tally.verdict().stars] {
      ring(speakers.context, note, speakers.context.current_time + 0.16 * F64(i))
    }
  }
}

fn ring(context: AudioContext, frequency: F64, time: F64) {
  bell = OscillatorNode(context, frequency: frequency)
  volume = play(context, bell)
  volume.gain.set_value_at_time(0.15, time)
  volume.gain.exponential_ramp_to_value_at_time(0.001, time + 1.2)
  bell.stop(time + 1.2)
}
