// A few bell-like notes. They come from nowhere in particular, so they give nothing away.
import browser
import storage
import ./rules/game { Event, Game }

live muted = storage.slot("which-flame.muted", false)
pub live is_muted = @muted.value

pub fn toggle() { @muted.set(not @muted.value) }

// A browser only allows sound to start from a click or a key press, so `wake` makes this.
var audio: AudioContext? = none

pub fn wake() {
  if @audio is none and window.supports("AudioContext") { @audio = AudioContext() }
}

// A pentatonic scale, in hertz. Each lamp rings one note higher than the last.
const scale = [293.66, 329.63, 392.0, 440.0, 493.88, 587.33]

pub fn hear(event: Event, game: Game) {
  match event {
    :knock(lost) => ring([2_093.0, 3_311.0], seconds: 0.3, volume: 0.04 * lost.length(), gap: 0.0)
    :lamp_lit => {
      note = scale[game.lamps_lit() % scale.size]
      ring([note, note * 1.5, note * 2.0], seconds: 2.5)
    }
    :snuffed => ring([196.0, 146.83, 110.0], seconds: 0.9)
    :escaped => ring(scale, seconds: 3.0)
    :woke(_) => ring([146.83, 220.0], seconds: 1.8, volume: 0.05, gap: 0.0)
  }
}

pub fn answer(is_right: Bool) {
  ring(if is_right { [587.33, 880.0] } else { [233.08, 220.0] }, seconds: 1.0)
}

// Plays the notes `gap` seconds apart.
fn ring(notes: [F64], seconds: F64, volume: F64 = 0.09, gap: F64 = 0.13) {
  if @is_muted { return }
  context = @audio else return
  for i, frequency in notes {
    start = context.current_time + gap * F64(i)
    tone = OscillatorNode(context, frequency: frequency, type: :sine)
    envelope = GainNode(context, gain: 0.0)
    envelope.gain.set_value_at_time(0.0001, start)
    envelope.gain.exponential_ramp_to_value_at_time(volume, start + 0.01)
    envelope.gain.exponential_ramp_to_value_at_time(0.0001, start + seconds)
    tone.connect(envelope)
    envelope.connect(context.destination)
    tone.start(start)
    tone.stop(start + seconds)
  }
}
