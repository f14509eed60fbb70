// Small synthesized sounds. A row's stitches climb a scale, so each pass plays a run.
import browser
import storage
import ./events

// Semitones above middle C, up a pentatonic scale and back down.
const run = [0, 2, 4, 7, 9, 12, 14, 16, 19, 16, 14, 12, 9, 7, 4, 2]

// A browser allows sound only after a click or a key press, so this is made for the first note.
var audio: AudioContext? = none

live muted = storage.slot("muted", false)
pub live is_muted = @muted.value

pub fn toggle() { @muted.set(not @is_muted) }

pub fn play(event: events.Event) {
  if @is_muted { return }
  match event {
    :stitched(made) => notes([run[made % run.size]], volume: 0.05, seconds: 0.14)
    :stepped => notes([-5], volume: 0.03, seconds: 0.04)
    :marked => notes([24, 19], gap: 0.03, volume: 0.07, seconds: 0.08)
    :buckled(fold) => notes([-12, -5, 4].map(note => note + run[fold.rows % run.size]))
    :ripped(_) => notes([19, 16, 12, 7, 4, 0, -5, -12], gap: 0.022)
    :landed => notes([-17], seconds: 0.15)
    :took_pearl => notes([24, 31, 36], volume: 0.07)
    :ended(:cooled) => notes([0, 4, 7, 12, 16, 19, 24], gap: 0.08, seconds: 1.0)
    :ended(_) => notes([3, 0, -4, -9], gap: 0.13)
  }
}

fn notes(semitones: [Int], gap: F64 = 0.05, volume: F64 = 0.1, seconds: F64 = 0.45) {
  if @audio is none and window.supports("AudioContext") { @audio = AudioContext() }
  context = @audio else return
  for i, semitone in semitones {
    start = context.current_time + F64(i) * gap
    tone =
      OscillatorNode(context, frequency: 261.63 * (F64(semitone) / 12.0).exp2(), type: :triangle)
    fade = GainNode(context)
    fade.gain.set_value_at_time(volume, start)
    fade.gain.exponential_ramp_to_value_at_time(0.001, start + seconds)
    tone.connect(fade)
    fade.connect(context.destination)
    tone.start(start)
    tone.stop(start + seconds)
  }
}
