// The sounds themselves. They're behind a port, so that a test can listen.
import browser
import random

pub port Speakers {
  // A browser allows sound only after a click or a key press, so call this from one.
  switch_on()

  // These three go on until they're given a volume of 0.
  sizzle(volume: F64)
  hum(volume: F64, frequency: F64)
  hiss(volume: F64)

  // A bell dies away by itself. Stopping them also stops those that are still to come.
  ring(frequency: F64, seconds_from_now: F64)
  stop_bells()
}

data Wiring {
  context: AudioContext,
  sizzle: GainNode,
  hum: GainNode,
  hiss: GainNode,
  motor: OscillatorNode,
}

var wiring: Wiring? = none

// Every bell is heard through this, so unplugging it stops them all.
var belfry: GainNode? = none

pub data BrowserSpeakers {}

pub BrowserSpeakers is Speakers {
  fn switch_on(self) {
    if speakers.wiring is not none or not window.supports("AudioContext") { return }
    context = AudioContext()
    frying = AudioBufferSourceNode(context, buffer: crackle(0.002), loop_value: true)
    steam = AudioBufferSourceNode(context, buffer: crackle(0.0), loop_value: true)
    treble = BiquadFilterNode(context, type: :highpass, frequency: 3000.0)
    treble.connect(context.destination)
    motor = OscillatorNode(context, type: :triangle)
    speakers.wiring = Wiring {
      context,
      sizzle: play(frying, context.destination),
      hum: play(motor, context.destination),
      hiss: play(steam, treble),
      motor,
    }
  }

  fn sizzle(self, volume: F64) {
    audio = speakers.wiring else return
    audio.sizzle.gain.set_target_at_time(volume, audio.context.current_time, 0.08)
  }

  fn hum(self, volume: F64, frequency: F64) {
    audio = speakers.wiring else return
    audio.hum.gain.set_target_at_time(volume, audio.context.current_time, 0.08)
    audio.motor.frequency.set_target_at_time(frequency, audio.context.current_time, 0.08)
  }

  fn hiss(self, volume: F64) {
    audio = speakers.wiring else return
    audio.hiss.gain.set_target_at_time(volume, audio.context.current_time, 0.01)
  }

  fn ring(self, frequency: F64, seconds_from_now: F64) {
    audio = speakers.wiring else return
    time = audio.context.current_time + seconds_from_now
    outlet = speakers.belfry else GainNode(audio.context)
    outlet.connect(audio.context.destination)
    speakers.belfry = outlet

    bell = OscillatorNode(audio.context, frequency: frequency)
    volume = play(bell, outlet)
    volume.gain.set_value_at_time(0.15, time)
    volume.gain.exponential_ramp_to_value_at_time(0.001, time + 1.2)
    bell.stop(time + 1.2)
  }

  fn stop_bells(self) {
    if speakers.belfry.take() is some(outlet) { outlet.disconnect() }
  }
}

// Starts a source in silence, and returns its volume control.
fn play(source: AudioScheduledSourceNode, outlet: AudioNode) -> GainNode {
  volume = GainNode(source.context, gain: 0.0)
  source.connect(volume)
  volume.connect(outlet)
  source.start()
  volume
}

// Two seconds of soft hiss, where each sample has this chance of a pop that dies away quickly.
fn crackle(pop_chance: F64) -> AudioBuffer {
  rate = 22_050
  var rng = random.new(1), pop = 0.0, samples = List<F32>()
  for _ in 0..2 * rate {
    pop = if rng.chance(pop_chance) { 0.8 * rng.float() } else { pop * 0.97 }
    samples.push(F32((2.0 * rng.float() - 1.0) * (0.12 + pop)))
  }

  buffer = AudioBuffer(length: samples.size, sample_rate: rate)
  buffer.copy_to_channel(samples, 0)
  buffer
}
