// The frogs' croaks, which are off until the player asks for them.
import browser
import storage

live setting = storage.slot("frogs-sound", false)
pub live is_on = @setting.value

// A browser allows sound only after a click or a key press, so this is made for the first croak.
var audio: AudioContext? = none

pub fn toggle() {
  @setting.set(not @is_on)
  croak(3)
}

// A bigger frog is lower, and goes on for longer.
pub fn croak(size: Int) {
  if not @is_on { return }
  if @audio is none and window.supports("AudioContext") { @audio = AudioContext() }
  context = @audio else return
  pitch = 1300.0 / F64(size + 2)
  start = context.current_time
  end = start + 0.16 + 0.04 * F64(size)

  tone = OscillatorNode(context, type: :triangle)
  tone.frequency.set_value_at_time(pitch * 0.7, start)
  tone.frequency.exponential_ramp_to_value_at_time(pitch * 1.5, end)
  volume = GainNode(context)
  volume.gain.set_value_at_time(0.001, start)
  volume.gain.exponential_ramp_to_value_at_time(0.25, start + 0.03)
  volume.gain.exponential_ramp_to_value_at_time(0.001, end)
  tone.connect(volume)
  volume.connect(context.destination)
  tone.start(start)
  tone.stop(end)
}
