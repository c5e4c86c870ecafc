// Chimes for what happens on the map. Each color has a note, from low red to high violet.
import browser
import ../rules/optics { Color }
import ../world/flashes { Flash }

// These are from a pentatonic scale, so any that sound together agree.
table hertz_of(color: Color) -> F64 {
  :red    => 261.63
  :orange => 293.66
  :yellow => 329.63
  :green  => 392.0
  :cyan   => 440.0
  :blue   => 523.25
  :violet => 587.33
}

pub var is_on = false

// A browser allows sound only after a click, so this is made when it's first turned on.
var audio: AudioContext? = none

pub fn toggle() {
  @is_on = not @is_on
  if @audio is none and window.supports("AudioContext") { @audio = AudioContext() }
}

fn notes_for(flash: Flash) -> List<F64> {
  match (flash.cause, flash.color) {
    (:arrival, some(color)) => [hertz_of(color)]
    (:refusal, _) => [110.0, 116.54]  // These two are a semitone apart, and clash.
    (:building, _) => [880.0]
    (:waking, _) => [261.63, 392.0, 659.25]
    else => []
  }
}

pub fn play(flash: Flash) {
  context = @audio else return
  if not @is_on { return }
  for hertz in notes_for(flash) { chime(context, hertz) }
}

fn chime(context: AudioContext, hertz: F64) {
  now = context.current_time
  tone = OscillatorNode(context, frequency: hertz, type: :triangle)
  volume = GainNode(context)
  volume.gain.set_value_at_time(0.001, now)
  volume.gain.exponential_ramp_to_value_at_time(0.08, now + 0.02)
  volume.gain.exponential_ramp_to_value_at_time(0.001, now + 2.0)
  tone.connect(volume)
  volume.connect(context.destination)
  tone.start(now)
  tone.stop(now + 2.0)
}

expect notes_for(Flash { cause: :arrival, city: :ivel, color: :cyan, due: 0.0 }) == [440.0]
expect notes_for(Flash { cause: :departure, city: :ivel, color: :cyan, due: 0.0 }).is_empty()
