// The train's horn, and a note for each flap, so that the ripple can be heard.
import browser
import icons { Icon }
import storage

// A pentatonic scale, in hertz, with a note for each awning.
const scale: List<F64> = [392.0, 440.0, 523.25, 587.33, 659.25, 783.99]

live is_on = storage.slot("awnings-sound", true)

// A browser allows sound only after a click or a key press, so this is made for the first note.
var audio: AudioContext? = none

fn play(frequency: F64, seconds: F64, delay: F64 = 0.0, loudness: F64 = 0.1) {
  if not @is_on.value { return }
  if @audio is none and window.supports("AudioContext") { @audio = AudioContext() }
  context = @audio else return
  start = context.current_time + delay
  tone = OscillatorNode(context, frequency: frequency, type: :triangle)
  volume = GainNode(context)
  volume.gain.set_value_at_time(0.001, start)
  volume.gain.exponential_ramp_to_value_at_time(loudness, start + 0.03)
  volume.gain.exponential_ramp_to_value_at_time(0.001, start + seconds)
  tone.connect(volume)
  volume.connect(context.destination)
  tone.start(start)
  tone.stop(start + seconds)
}

pub fn horn() {
  for frequency in [233.08, 293.66, 349.23] {
    play(frequency, 0.4, loudness: 0.07)
    play(frequency, 1.3, delay: 0.3, loudness: 0.07)
  }
}

// A flap reopens an octave above where it folded.
pub fn flap(awning: Size, is_folding: Bool) {
  play(scale[awning] * (if is_folding { 1.0 } else { 2.0 }), 0.7)
}

pub fn fanfare() {
  for i, frequency in [523.25, 659.25, 783.99, 1046.5] {
    play(frequency, 0.9, delay: F64(i) * 0.11)
  }
}

pub view SoundSwitch() {
  <button
    class="ghost icon"
    aria-label="Sound"
    aria-pressed={@is_on.value}
    data-tip="Sound"
    on.click={@is_on.set(not @is_on.value)}
  >
    <Icon name={if @is_on.value { icons.volume_2 } else { icons.volume_x }}/>
  </button>
}
