// The sizzle of the pan, and a few notes for each cue. It's all made on the spot by Web Audio.
import browser
import random
import storage
import ./rules/cue { Cue }

// A note slides from one pitch to another, in hertz. Its times are in seconds.
data Note { from: F64, to: F64, length: F64, delay: F64 = 0.0 }

data Speaker { context: AudioContext, sizzle: GainNode }

// A browser allows sound only after a click or a key press, so this is made by `wake`.
var speaker: Speaker? = none

live muted = storage.slot("muted", false)
pub live is_muted = @muted.value

pub fn toggle() { @muted.set(not @is_muted) }

pub fn wake() {
  if @speaker is not none or not window.supports("AudioContext") { return }
  context = AudioContext()
  sizzle = GainNode(context, gain: 0.0)
  hiss = BiquadFilterNode(context, type: :highpass, frequency: 3200.0)
  source = AudioBufferSourceNode(context, buffer: crackle(), loop_value: true)
  source.connect(hiss)
  hiss.connect(sizzle)
  sizzle.connect(context.destination)
  source.start()
  @speaker = Speaker { context, sizzle }
}

// Two seconds of soft noise, with a loud pop now and then.
fn crackle() -> AudioBuffer {
  buffer = AudioBuffer(length: 88_200, sample_rate: 44_100)
  var rng = random.new(1)
  samples = List.filled_by(
    88_200,
    _ => F32((rng.float() - 0.5) * (if rng.below(500) == 0 { 4.0 } else { 0.5 })),
  )
  buffer.copy_to_channel(Float32Array(samples), 0)
  buffer
}

// Sets how loud the pan is, by the heat under its food.
pub fn sizzle(heat: Int) {
  Speaker { context, sizzle: volume } = @speaker else return
  level = if @is_muted { 0.0 } else { min(F64(heat) / 400.0, 0.3) }
  volume.gain.set_target_at_time(level, context.current_time, 0.06)
}

pub fn play(cue: Cue) {
  if @is_muted { return }
  context = @speaker?.context else return
  for note in tune(cue) {
    start = context.current_time + note.delay
    tone = OscillatorNode(context, type: :triangle)
    tone.frequency.set_value_at_time(note.from, start)
    tone.frequency.exponential_ramp_to_value_at_time(note.to, start + note.length)
    volume = GainNode(context)
    volume.gain.set_value_at_time(0.2, start)
    volume.gain.exponential_ramp_to_value_at_time(0.002, start + note.length)
    tone.connect(volume)
    volume.connect(context.destination)
    tone.start(start)
    tone.stop(start + note.length)
  }
}

fn tune(cue: Cue) -> List<Note> {
  match cue {
    :toss => [Note { from: 160.0, to: 640.0, length: 0.3 }]
    :landing => [Note { from: 240.0, to: 70.0, length: 0.14 }]
    :drop => [Note { from: 520.0, to: 130.0, length: 0.5 }]
    :done => [Note { from: 1568.0, to: 1568.0, length: 0.8 }]
    :fall => [Note { from: 1200.0, to: 110.0, length: 1.5 }]
    :service => [(392.0, 0.0), (523.25, 0.12), (659.25, 0.24), (784.0, 0.36)].map(
      ((pitch, delay)) => { Note { from: pitch, to: pitch, length: 0.7, delay } }
    )
  }
}
