// Little noises for greetings and whips. They're off until the person asks for them.
import browser
import ./motion/lot { Event }
import ./rules/waves { seat_count }

// The voices are a pentatonic scale, so a hello that's passed down the row plays a tune.
const voices: [F64; seat_count] = [294.0, 330.0, 392.0, 440.0, 494.0, 587.0, 659.0]

pub var is_on = false

// A browser allows sound only after a click or a key press, so this is made on the first toggle.
var audio: AudioContext? = none

pub fn toggle() {
  if @audio is none and window.supports("AudioContext") { @audio = AudioContext() }
  @is_on = not @is_on
  hello(0)
}

pub fn play(event: Event) {
  match event {
    :replied(reply) => hello(reply.from)
    :said_waiting_hello(seat) => hello(seat)
    :whipped_straight(seat) => glide(voices[seat] * 0.8, voices[seat] * 0.2, 0.0, 0.12)
  }
}

// "Yoo-hoo" slides up to one note, and down to another.
pub fn hello(seat: Int) {
  glide(voices[seat], voices[seat] * 1.5, 0.0, 0.2)
  glide(voices[seat] * 1.35, voices[seat] * 1.2, 0.2, 0.3)
}

fn glide(from: F64, to: F64, delay: F64, seconds: F64) {
  if not @is_on { return }
  context = @audio else return
  start = context.current_time + delay
  tone = OscillatorNode(context, type: :triangle)
  tone.frequency.set_value_at_time(from, start)
  tone.frequency.exponential_ramp_to_value_at_time(to, start + seconds * 0.6)
  volume = GainNode(context)
  volume.gain.set_value_at_time(0.0, start)
  volume.gain.linear_ramp_to_value_at_time(0.13, start + 0.02)
  volume.gain.linear_ramp_to_value_at_time(0.0, start + seconds)
  tone.connect(volume)
  volume.connect(context.destination)
  tone.start(start)
  tone.stop(start + seconds)
}
