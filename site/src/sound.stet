// Each face has a note of its own, so every unfolding plays a different tune.
import browser
import storage
import ./picture/frame { Motion }
import ./rules/cube { Face }

live setting = storage.slot("sound", true)
pub live is_on = @setting.value

// A browser allows sound only after a click or a key press, so this is made for the first note.
var audio: AudioContext? = none

pub fn toggle() { @setting.set(not @is_on) }

// The scale is pentatonic, so any order sounds well.
table pitch_of(face: Face) -> F64 {
  :green  => 392.0
  :blue   => 440.0
  :violet => 523.25
  :red    => 587.33
  :orange => 659.25
  :yellow => 783.99
}

fn tune_of(motion: Motion) -> List<F64> {
  match motion {
    :opening(sheet, _) => sheet.flaps().map(flap => pitch_of(flap.face()))
    :closing(sheet) => sheet.flaps().map(flap => pitch_of(flap.face()) / 2.0).reversed()
    :balking(_) => [130.81, 123.47]
    :posting => [523.25, 659.25, 783.99, 1046.5]
  }
}

pub fn accompany(motion: Motion) {
  if not @is_on { return }
  if @audio is none and window.supports("AudioContext") { @audio = AudioContext() }
  context = @audio else return
  tune = tune_of(motion)
  beat = motion.milliseconds() / 1000.0 / F64(tune.size + 1)
  for index, pitch in tune {
    pluck(context, pitch, context.current_time + beat * F64(index + 1))
  }
}

fn pluck(context: AudioContext, pitch: F64, time: F64) {
  tone = OscillatorNode(context, frequency: pitch, type: :triangle)
  volume = GainNode(context, gain: 0.0)
  volume.gain.set_value_at_time(0.0, time)
  volume.gain.linear_ramp_to_value_at_time(0.08, time + 0.008)
  volume.gain.exponential_ramp_to_value_at_time(0.001, time + 0.4)
  tone.connect(volume)
  volume.connect(context.destination)
  tone.start(time)
  tone.stop(time + 0.4)
}
