// The loop that runs the show's ticks and paints it, once a frame.
import browser
import ./motion/body { tick_seconds }
import ./painter
import ./stage
import ./viewing

// A hidden tab gets no frames, so a long gap counts as a short one.
const longest_frame_seconds = 0.1
const seconds_to_stand = 3.0

// Time that has passed, but is too little for a tick.
var seconds_owed = 0.0

pub fn run(canvas: HTMLCanvasElement) {
  // A show that starts paused would otherwise be a row of heaps.
  if viewing.is_paused { advance(seconds_to_stand) }
  var last_frame = await Window.next_frame()
  loop {
    now = await Window.next_frame()
    seconds = min((now - last_frame) / 1000.0, longest_frame_seconds)
    last_frame = now
    painter.glide(seconds)
    advance(seconds * viewing.speed)
    painter.paint(canvas)
  }
}

fn advance(seconds: F64) {
  @seconds_owed += seconds
  while @seconds_owed >= tick_seconds {
    stage.tick()
    @seconds_owed -= tick_seconds
  }
}
