// Whether a dancer is greeting, getting its breath back, or free to answer.
import ./body { ticks_per_second }

pub const greeting_ticks = 2 * ticks_per_second + 30

// A dancer gets its breath back after a greeting. Otherwise two who face each other would answer
// each other's answers for ever.
pub const resting_ticks = 5 * ticks_per_second

pub type Mood = idle | greeting(ticks_left: Int) | resting(ticks_left: Int)

pub table after_tick(mood: Mood) -> Mood {
  :greeting(1)         => :resting(resting_ticks)
  :greeting(left)      => :greeting(left - 1)
  :resting(1) or :idle => :idle
  :resting(left)       => :resting(left - 1)
}
