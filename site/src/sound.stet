// The hiss of sliding sand, the hum that a big slide makes, and a chime for each stone. It's all
// off until it's asked for.
import browser
import random
import ./status { Status }

// A pentatonic scale, in hertz. The chime climbs it as more stones are bare.
const notes = [392.0, 440.0, 523.25, 587.33, 659.25, 783.99, 880.0, 1046.5]

type Speaker { context: AudioContext, hiss: GainNode, hum: GainNode }

var speaker: Speaker? = none
pub live is_on = @speaker is not none

// A browser allows sound only after a click or a key press, which is when this is called.
pub fn toggle() {
  if @speaker.take() is some(old_speaker) { return silence(old_speaker.context) }
  if not window.supports("AudioContext") { return }

  context = AudioContext()
  @speaker = Speaker { context, hiss: start_hiss(context), hum: start_hum(context) }
}

action silence(context: AudioContext) {
  overlap if running

  await context.close()
}

// How loud a slide of this many grains is, from 0.0 to 1.0.
fn loudness(rolling: Int) -> F64 { min(F64(rolling) / 600_000.0, 1.0).sqrt() }

// This is called for each frame, with the one before it.
pub fn follow(before: Status, now: Status) {
  playing = @speaker else return
  level = loudness(now.rolling)
  swell(playing.context, playing.hiss, level * 0.16)
  swell(playing.context, playing.hum, level.powi(3) * 0.22)
  if now.cheers > before.cheers { chime(playing.context, note_for(now.bare_stones())) }
}

fn note_for(bare_stones: Int) -> F64 { notes[(bare_stones - 1).clamp(0, notes.size - 1)] }

// A hidden tab gets no frames, so each level is set to die away unless another follows it.
fn swell(context: AudioContext, volume: GainNode, level: F64) {
  now = context.current_time
  volume.gain.cancel_scheduled_values(now)
  volume.gain.set_target_at_time(level, now, 0.1)
  volume.gain.set_target_at_time(0, now + 0.3, 0.1)
}

fn start_hiss(context: AudioContext) -> GainNode {
  var rng = random.new(1)
  samples = List.filled_by(88_200, _ => F32(rng.float() * 2.0 - 1.0))
  noise = AudioBuffer(length: samples.size, sample_rate: 44_100)
  noise.copy_to_channel(samples, 0)

  source = AudioBufferSourceNode(context, buffer: noise, loop_value: true)
  filter = BiquadFilterNode(context, type: :bandpass, frequency: 1800, q: 0.5)
  volume = silent_volume(context)
  source.connect(filter)
  filter.connect(volume)
  source.start()
  volume
}

// Real dunes boom at about this pitch. Two tones that are slightly apart make it throb.
fn start_hum(context: AudioContext) -> GainNode {
  volume = silent_volume(context)
  for frequency in [96.0, 99.0] {
    tone = OscillatorNode(context, frequency: frequency, type: :triangle)
    tone.connect(volume)
    tone.start()
  }

  volume
}

fn chime(context: AudioContext, frequency: F64) {
  now = context.current_time
  volume = silent_volume(context)
  volume.gain.set_value_at_time(0, now)
  volume.gain.linear_ramp_to_value_at_time(0.2, now + 0.01)
  volume.gain.exponential_ramp_to_value_at_time(0.001, now + 1.6)

  tone = OscillatorNode(context, frequency: frequency)
  tone.connect(volume)
  tone.start(now)
  tone.stop(now + 1.6)
}

fn silent_volume(context: AudioContext) -> GainNode {
  volume = GainNode(context, gain: 0)
  volume.connect(context.destination)
  volume
}
