// Small sounds, each made from a sliding note or a few.
import browser
import storage
import ./rules/journey { Report }

// Each seed in the pack rings a step higher on this scale.
const pentatonic = [0, 2, 4, 7, 9]

// A browser allows sound only after a click or a key press, so this is made for the first note.
var audio: AudioContext? = none

live setting = storage.slot("sound", true)
pub live is_on = @setting.value

pub fn toggle() { @setting.set(not @is_on) }

pub fn leap() { note(260.0, 720.0, 0.18) }

pub fn announce(report: Report, load: Int) {
  match report.happening {
    :landed(:bends) | :crossed => note(300.0, 240.0, 0.2)
    :landed(:shakes) => note(190.0, 230.0, 0.35)
    :landed(:bridges) => note(380.0, 170.0, 0.7)
    :landed(:folds) => note(900.0, 60.0, 0.25)
    :grounded(:soil | :stone) => note(150.0, 60.0, 0.15)
    :grounded(:water) => note(120.0, 520.0, 0.25)
    :grounded(:home) => chime(0, 6)
    :dropped => note(520.0, 260.0, 0.15)
  }

  chime(load - report.picked, load)
}

fn chime(first_step: Int, end_step: Int) {
  for step in first_step..end_step {
    semitones = step / pentatonic.size * 12 + pentatonic[step % pentatonic.size]
    pitch = 330.0 * (F64(semitones) / 12.0).exp2()
    note(pitch, pitch, 0.4, delay: 0.09 * F64(step - first_step + 1))
  }
}

fn note(from: F64, to: F64, seconds: F64, delay: F64 = 0.0) {
  if not @is_on { return }
  if @audio is none and window.supports("AudioContext") { @audio = AudioContext() }
  context = @audio else return
  start = context.current_time + delay
  tone = OscillatorNode(context, type: :triangle)
  tone.frequency.set_value_at_time(from, start)
  tone.frequency.exponential_ramp_to_value_at_time(to, start + seconds)
  volume = GainNode(context)
  volume.gain.set_value_at_time(0.12, start)
  volume.gain.exponential_ramp_to_value_at_time(0.001, start + seconds)
  tone.connect(volume)
  volume.connect(context.destination)
  tone.start(start)
  tone.stop(start + seconds)
}
