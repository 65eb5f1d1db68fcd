// Cooling glaze pings as it cracks, and so does this page.
import browser
import storage

// The tab keeps the switch, as it does her searches.
live switch = storage.slot("sound", true, area: :session, shows_notice: false)
pub live is_on = @switch.value

// A browser allows sound only after a click or a key press, so this is made for the first ping.
var audio: AudioContext? = none

pub fn toggle() { @switch.set(not @is_on) }

// An older crack is a longer one, and rings lower. This is only for the replay, where age is no
// secret.
pub fn crack(rank: Int) {
  youth = F64(rank + 1).ln()
  ping(
    (700.0 + 380.0 * youth) * (1.0 + F64(Random.below(40)) / 100.0),
    0.16 / (1.0 + youth),
    1.6 / (1.0 + youth),
  )
}

pub fn junction(junction_count: Int) {
  ping(1320.0 * 0.891.powi(min(junction_count, 14)), 0.08, 0.9)
}

// Pottery's overtones aren't whole multiples of its note, which is what makes it clink.
fn ping(frequency: F64, loudness: F64, seconds: F64) {
  if not @is_on { return }
  if @audio is none and window.supports("AudioContext") { @audio = AudioContext() }
  context = @audio else return
  now = context.current_time
  for overtone in [1.0, 2.71] {
    tone = OscillatorNode(context, frequency: frequency * overtone)
    volume = GainNode(context)
    volume.gain.set_value_at_time(loudness / overtone, now)
    volume.gain.exponential_ramp_to_value_at_time(0.0001, now + seconds / overtone)
    tone.connect(volume)
    volume.connect(context.destination)
    tone.start(now)
    tone.stop(now + seconds)
  }
}
