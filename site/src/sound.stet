// The game's few sounds, which are made as they're needed. They're off until someone asks for them.
import browser
import random

pub type Sound = scuff | boom | peep | sigh

var speaker: AudioContext? = none
pub var is_on = false

const sample_rate = 22_050
const scuff_seconds = 0.14

pub fn toggle() {
  if @speaker is none and window.supports("AudioContext") { @speaker = AudioContext() }
  @is_on = not @is_on
  play(:boom)
}

pub fn play(sound: Sound) {
  context = @speaker else return
  if not @is_on { return }
  match sound {
    :scuff => hiss(context)
    :boom => for beat in 0..3 { glide(context, 0.3 * F64(beat), 0.26, 175.0, 140.0) }
    :peep => for beat in 0..2 { glide(context, 0.15 * F64(beat), 0.08, 1700.0, 2500.0) }
    :sigh => glide(context, 0.0, 0.8, 330.0, 165.0)
  }
}

// A note that slides from one frequency to another.
fn glide(context: AudioContext, delay: F64, seconds: F64, from: F64, to: F64) {
  start = context.current_time + delay
  tone = OscillatorNode(context, type: :triangle)
  tone.frequency.set_value_at_time(from, start)
  tone.frequency.exponential_ramp_to_value_at_time(to, start + seconds)
  tone.connect(envelope(context, start, seconds))
  tone.start(start)
  tone.stop(start + seconds)
}

fn hiss(context: AudioContext) {
  var noise = random.new(Random.below(1000))
  length = (scuff_seconds * F64(sample_rate)).to_int_clamped(1)
  buffer = AudioBuffer(length: length, sample_rate: sample_rate)
  buffer.copy_to_channel(List.filled_by(length, _ => F32(noise.float() - 0.5)), 0)
  source = AudioBufferSourceNode(context, buffer: buffer)
  muffle = BiquadFilterNode(context, frequency: 2400, type: :bandpass)
  source.connect(muffle)
  muffle.connect(envelope(context, context.current_time, scuff_seconds))
  source.start()
}

// Fades a sound in and out, so that it doesn't click.
fn envelope(context: AudioContext, start: F64, seconds: F64) -> GainNode {
  volume = GainNode(context)
  volume.gain.set_value_at_time(0.001, start)
  volume.gain.exponential_ramp_to_value_at_time(0.2, start + 0.02)
  volume.gain.exponential_ramp_to_value_at_time(0.001, start + seconds)
  volume.connect(context.destination)
  volume
}
