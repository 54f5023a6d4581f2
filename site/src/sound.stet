// The game's few sounds, and the switch that silences them.
import browser
import icons { Icon }
import storage

live muted = storage.slot("muted", false)

// A browser allows sound only after a click or a key press, so this is made for the first note.
var audio: AudioContext? = none

pub view Switch() {
  <button
    aria-label="Sound"
    aria-pressed={not @muted.value}
    on.click={@muted.set(not @muted.value)}
  >
    <Icon name={if @muted.value { icons.volume_x } else { icons.volume_2 }}/>
  </button>
}

// Each catch of a hunt chirps a semitone higher than the one before.
pub fn chirp(catches: Int) {
  pitch = 880.0 * (F64(catches) / 12.0).exp2()
  slide(300.0, 120.0, 0.04)
  slide(pitch, pitch * 1.5, 0.11, delay: 0.04)
}

pub fn knock() { slide(170.0, 60.0, 0.18) }

pub fn call() {
  for note in 0..3 { slide(1900.0, 1300.0, 0.13, delay: 0.25 + 0.15 * F64(note)) }
}

// Plays a note that slides between two frequencies as it fades. Times are in seconds.
fn slide(from: F64, to: F64, length: F64, delay: F64 = 0.0) {
  if @muted.value { return }
  if @audio is none and window.supports("AudioContext") { @audio = AudioContext() }
  context = @audio else return
  start = context.current_time + delay
  tone = OscillatorNode(context, type: :triangle)
  tone.frequency.set_value_at_time(from, start)
  tone.frequency.exponential_ramp_to_value_at_time(to, start + length)
  volume = GainNode(context)
  volume.gain.set_value_at_time(if from < 400.0 { 0.4 } else { 0.1 }, start)
  volume.gain.exponential_ramp_to_value_at_time(0.001, start + length)
  tone.connect(volume)
  volume.connect(context.destination)
  tone.start(start)
  tone.stop(start + length)
}
