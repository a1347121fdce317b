// A push plays a note for each edge that it moves, rising to the sky or falling to the sea.
import browser
import storage
import ../rules/floor { Floor }
import ../rules/grid { Edge }

// A pentatonic scale in hertz, with a note for each position in the longest lane.
const scale = [261.63, 293.66, 329.63, 392.0, 440.0, 523.25, 587.33, 659.25]

// This is about how long a push takes to pass from one edge to the next.
const seconds_between_notes = 0.17
const seconds_to_fade = 0.9

live setting = storage.slot("sound", false)
pub live is_on = @setting.value

// A browser allows sound only after a press, so this is made for the first note.
var audio: AudioContext? = none

pub fn toggle() { @setting.set(not @is_on) }

pub fn play_push(ground: Floor, pressed: Edge) {
  if not @is_on { return }
  if @audio is none and window.supports("AudioContext") { @audio = AudioContext() }
  context = @audio else return
  for beat, frequency in melody(ground, pressed) {
    pluck(context, frequency, context.current_time + F64(beat) * seconds_between_notes)
  }
}

fn melody(ground: Floor, pressed: Edge) -> List<F64> {
  rising = floor.moved_by(ground, pressed).map(edge => scale[edge.at % scale.size])
  if ground.get(pressed) == :sea { rising } else { rising.reversed() }
}

fn pluck(context: AudioContext, frequency: F64, start: F64) {
  tone = OscillatorNode(context, frequency: frequency, type: :triangle)
  volume = GainNode(context)
  volume.gain.set_value_at_time(0.0, start)
  volume.gain.linear_ramp_to_value_at_time(0.16, start + 0.01)
  volume.gain.exponential_ramp_to_value_at_time(0.001, start + seconds_to_fade)
  tone.connect(volume)
  volume.connect(context.destination)
  tone.start(start)
  tone.stop(start + seconds_to_fade)
}
