// The sounds of the three moves. They're off until the player asks for them.
import browser
import ./rules/routine { Move }

// A tone that slides from one frequency to another. Its times are in seconds.
data Glide { from: F64, to: F64, loudness: F64, length: F64, delay: F64 = 0.0 }

pub var is_on = false

// A browser allows sound only after a click, so this is made when it's first turned on.
var audio: AudioContext? = none

pub fn toggle() {
  @is_on = not @is_on
  if @audio is none and window.supports("AudioContext") { @audio = AudioContext() }
  play(:whistle, 1.0)
}

// `pitch` multiplies the frequencies, so that two ducks who make the same move can be in harmony.
pub fn play(move: Move, pitch: F64) {
  if not @is_on { return }
  context = @audio else return
  for glide in glides(move) { schedule(context, glide, pitch) }
}

// A bob is a low gulp, a whistle rises, and a splash is a patter of drops.
fn glides(move: Move) -> List<Glide> {
  match move {
    :bob => [Glide { from: 340.0, to: 110.0, loudness: 0.25, length: 0.3 }]
    :whistle => [Glide { from: 850.0, to: 1700.0, loudness: 0.08, length: 0.55 }]
    :splash => List.filled_by(6, drop => {
      from = 520.0 + 170.0 * F64(drop * 3 % 5)
      Glide { from, to: 2.0 * from, loudness: 0.07, length: 0.08, delay: 0.05 * F64(drop) }
    })
  }
}

fn schedule(context: AudioContext, glide: Glide, pitch: F64) {
  start = context.current_time + glide.delay
  end = start + glide.length
  tone = OscillatorNode(context, type: :sine)
  tone.frequency.set_value_at_time(glide.from * pitch, start)
  tone.frequency.exponential_ramp_to_value_at_time(glide.to * pitch, end)
  volume = GainNode(context)
  volume.gain.set_value_at_time(0.0, start)
  volume.gain.linear_ramp_to_value_at_time(glide.loudness, start + 0.15 * glide.length)
  volume.gain.exponential_ramp_to_value_at_time(0.001, end)
  tone.connect(volume)
  volume.connect(context.destination)
  tone.start(start)
  tone.stop(end)
}
