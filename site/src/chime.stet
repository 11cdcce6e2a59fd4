// A bell rings for each finished book, a little higher each time.
import browser
import icons { Icon }
import storage

// A pentatonic scale, in semitones above middle C.
const scale = [0, 2, 4, 7, 9]
const middle_c = 261.63

live sound = storage.slot("sound", true)

// A browser allows sound only after a click or a key press, so this is made for the first note.
var audio: AudioContext? = none

pub fn ring(step: Size) {
  if not @sound.value { return }
  if @audio is none and window.supports("AudioContext") { @audio = AudioContext() }
  context = @audio else return
  semitones = step / scale.size * 12 + scale[step % scale.size]
  frequency = middle_c * (F64(semitones) / 12.0).exp2()
  strike(context, frequency, 0.16, 2.0)
  strike(context, frequency * 3.0, 0.04, 0.7)
}

fn strike(context: AudioContext, frequency: F64, loudness: F64, seconds: F64) {
  now = context.current_time
  tone = OscillatorNode(context, frequency: frequency, type: :sine)
  volume = GainNode(context)
  volume.gain.set_value_at_time(loudness, now)
  volume.gain.exponential_ramp_to_value_at_time(0.001, now + seconds)
  tone.connect(volume)
  volume.connect(context.destination)
  tone.start(now)
  tone.stop(now + seconds)
}

pub view SoundButton() {
  <button
    class="ghost icon"
    aria-label={if @sound.value { "Mute" } else { "Unmute" }}
    on.click={@sound.set(not @sound.value)}
  >
    <Icon name={if @sound.value { icons.volume_2 } else { icons.volume_x }}/>
  </button>
}
