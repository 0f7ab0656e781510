// Plays the score while a film runs, once the person has asked for it.
import browser
import ../film/score
import ./estate
import ./screening

pub var is_on = false

// A browser allows sound only after a press, so this is made when the piano is first asked for.
var audio: AudioContext? = none

live beat = score.beat_at(screening.frame)

pub fn toggle() {
  if @audio is none and window.supports("AudioContext") { @audio = AudioContext() }
  @is_on = not @is_on
}

task accompany {
  run while @is_on and screening.is_running
  restart on @beat

  context = @audio else return
  notes = score.notes(estate.chosen, screening.scene, @beat)
  for index, note in notes {
    strike(context, note, if index == notes.size - 1 { 0.1 } else { 0.05 })
  }
}

fn strike(context: AudioContext, note: Int, loudness: F64) {
  now = context.current_time
  frequency = 440.0 * (2.0).pow(F64(note - 69) / 12.0)
  string = OscillatorNode(context, frequency: frequency, type: :triangle)
  damper = GainNode(context)
  damper.gain.set_value_at_time(0.001, now)
  damper.gain.exponential_ramp_to_value_at_time(loudness, now + 0.01)
  damper.gain.exponential_ramp_to_value_at_time(0.001, now + 1.4)
  string.connect(damper)
  damper.connect(context.destination)
  string.start(now)
  string.stop(now + 1.4)
}
