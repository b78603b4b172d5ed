// Plays noises through the browser's Web Audio.
import browser
import storage
import ./noises { Noise }
import ./score { Tone, Voice }

// A ramp can't reach zero, so tones fade to this.
const silence = 0.0005

var audio: AudioContext? = none

live saved = storage.slot("sound", true)
pub live is_on = @saved.value

pub fn toggle() { @saved.set(not @is_on) }

// A browser allows sound only after a press, so handlers call this.
pub action wake() {
  overlap if running

  if window.supports("UserActivation") and not navigator.user_activation.is_active { return }
  if @audio is none and window.supports("AudioContext") { @audio = AudioContext() }
  context = @audio else return

  // If the browser still refuses, the game is just silent.
  if context.state != :running {
    await context.resume() catch _ { return }
  }
}

pub fn play(noise: Noise) {
  context = @audio else return
  if not @is_on or context.state != :running { return }
  for tone in score.tones(noise) { sound(context, tone) }
}

table waveform(voice: Voice) -> OscillatorType {
  :bell            => :sine
  :pluck or :organ => :triangle
  :reed            => :sawtooth
}

fn sound(context: AudioContext, tone: Tone) {
  start = context.current_time + tone.delay
  end = start + tone.length
  source = OscillatorNode(context, type: waveform(tone.voice))
  source.frequency.set_value_at_time(tone.pitch, start)
  source.frequency.exponential_ramp_to_value_at_time(tone.pitch * tone.bend, end)

  (attack, sustain) = if tone.voice == :organ { (0.1, tone.length * 0.6) } else { (0.004, 0.01) }
  volume = GainNode(context, gain: 0)
  volume.gain.set_value_at_time(0, start)
  volume.gain.linear_ramp_to_value_at_time(tone.volume, start + attack)
  volume.gain.set_value_at_time(tone.volume, start + sustain)
  volume.gain.exponential_ramp_to_value_at_time(silence, end)

  source.connect(volume)
  volume.connect(context.destination)
  source.start(start)
  source.stop(end)
}
