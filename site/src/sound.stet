// A peek sounds a note for each cat: a high one for awake, and a low one for asleep.
import browser
import storage
import ./day { Peek }

// The cats' notes make a chord, so that each can be heard.
const asleep_hertz = [261.63, 329.63, 392.0]
const seconds_between_cats = 0.04

live muted = storage.slot("watched-cat-muted", false)
pub live is_on = not @muted.value

// A browser allows sound only after a press, so this is made for the first note.
var audio: AudioContext? = none

pub fn toggle() { @muted.set(@is_on) }

pub fn play_peek(peek: Peek) {
  if not @is_on { return }
  if @audio is none and window.supports("AudioContext") { @audio = AudioContext() }
  context = @audio else return
  for cat, sighting in peek.sightings {
    hertz =
      asleep_hertz[cat % asleep_hertz.size] * (if sighting.found == :awake { 3.0 } else { 1.0 })
    pluck(context, hertz, context.current_time + F64(cat) * seconds_between_cats)
  }
}

fn pluck(context: AudioContext, hertz: F64, start: F64) {
  tone = OscillatorNode(context, frequency: hertz, type: :triangle)
  volume = GainNode(context)
  volume.gain.set_value_at_time(0.0, start)
  volume.gain.linear_ramp_to_value_at_time(0.12, start + 0.01)
  volume.gain.exponential_ramp_to_value_at_time(0.001, start + 0.35)
  tone.connect(volume)
  volume.connect(context.destination)
  tone.start(start)
  tone.stop(start + 0.35)
}
