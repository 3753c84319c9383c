// Sound effects, all made from oscillators.
import browser
import storage

live muting = storage.slot("muted", false)
pub live is_muted = @muting.value

var audio: AudioContext? = none

// Every note goes out through this, so that they can all be cut off together.
var outlet: GainNode? = none

// The sound can be turned off in another tab too.
task fall_silent {
  run while @is_muted

  cut_off()
}

// Silences each note that's playing or still to come. Later notes get a new outlet.
pub fn cut_off() {
  old_outlet = @outlet.take() else return
  old_outlet.gain.set_value_at_time(0.0, old_outlet.context.current_time)
}

fn open_outlet(context: AudioContext) -> GainNode {
  if @outlet is some(outlet) { return outlet }
  new_outlet = GainNode(context)
  new_outlet.connect(context.destination)
  @outlet = new_outlet
  new_outlet
}

// A browser may suspend the sound at any time, and a strict one starts it only during a press. A
// growl comes seconds after any press, so each press has to call this.
pub action wake() {
  restart if running

  if @is_muted { return }
  if @audio is none and window.supports("AudioContext") { @audio = AudioContext() }
  context = @audio else return

  // If the browser refuses, the game goes on in silence until the next press.
  if context.state != :running {
    await context.resume() catch _ {}
  }
}

pub fn toggle() {
  @muting.set(not @is_muted)
  wake()
}

pub fn growl() {
  play(Note { from: 62.0, to: 104.0, seconds: 1.0, volume: 0.16, rasp: 27.0 })
  play(Note { from: 89.0, to: 151.0, seconds: 1.0, volume: 0.08, rasp: 34.0 })
}

pub fn snap() {
  play(Note { from: 1900.0, to: 140.0, seconds: 0.06, volume: 0.2, rasp: 170.0 })
  play(Note { from: 170.0, to: 40.0, seconds: 0.2, volume: 0.4 })
}

pub fn bite() {
  snap()
  for i in 1..=4 {
    play(Note { from: 190.0, to: 70.0, seconds: 0.16, delay: F64(i) * 0.56, rasp: 55.0 })
  }
}

pub fn thud() {
  play(Note { from: 180.0, to: 70.0, seconds: 0.1, volume: 0.3 })
}

// Two knocks, a creak, and then either a cheer or a groan.
pub fn answer_door(is_pleased: Bool) {
  for delay in [0.0, 0.17] {
    play(Note { from: 220.0, to: 80.0, seconds: 0.07, volume: 0.4, delay })
  }

  play(Note { from: 310.0, to: 560.0, seconds: 0.8, volume: 0.03, delay: 0.5, rasp: 42.0 })
  tune = if is_pleased { [392.0, 494.0, 659.0] } else { [233.0, 220.0, 165.0] }
  for i, pitch in tune {
    play(Note { from: pitch, to: pitch, seconds: 0.26, delay: 1.4 + F64(i) * 0.14 })
  }
}

// A note slides from one pitch to another. `rasp` is how many times a second it rattles.
data Note {
  from: F64,
  to: F64,
  seconds: F64,
  volume: F64 = 0.1,
  delay: F64 = 0.0,
  rasp: F64? = none,
}

fn play(note: Note) {
  if @is_muted { return }
  wake()
  context = @audio else return
  start = context.current_time + note.delay
  end = start + note.seconds

  voice = OscillatorNode(context, type: if note.rasp is none { :triangle } else { :sawtooth })
  voice.frequency.set_value_at_time(note.from, start)
  voice.frequency.exponential_ramp_to_value_at_time(note.to, end)

  envelope = GainNode(context, gain: note.volume)
  envelope.gain.set_value_at_time(note.volume, start + note.seconds * 0.7)
  envelope.gain.linear_ramp_to_value_at_time(0.0, end)

  throat = GainNode(context)
  if note.rasp is some(rate) {
    rattle = OscillatorNode(context, frequency: rate)
    rattle.connect(throat.gain)
    rattle.start(start)
    rattle.stop(end)
  }

  muffler = BiquadFilterNode(context, frequency: 1400.0)
  voice.connect(throat).connect(muffler).connect(envelope).connect(open_outlet(context))
  voice.start(start)
  voice.stop(end)
}
