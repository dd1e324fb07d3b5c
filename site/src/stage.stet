// The show as it runs: the row, and the loop that moves and draws it.
import browser
import ./cast { Member }
import ./gossip { Gossip }
import ./motion/body { ticks_per_second }
import ./motion/lot { Lot }
import ./motion/vector { Vector }
import ./picture/camera { Camera }
import ./picture/scene
import ./picture/sky { Hour }

// A hidden tab gets no frames, so a long gap counts as a short one.
const longest_frame_seconds = 0.1

var members: List<Member> = cast.regulars[..5]
var row = Lot()
pub var chatter = Gossip()

pub fn run(canvas: HTMLCanvasElement) {
  for member in @members { @row.add(member.settings, Random.below(1_000_000)) }
  var last_frame = await Window.next_frame(), ticks_owed = 0.0
  loop {
    now = await Window.next_frame()
    ticks_owed += min((now - last_frame) / 1000.0, longest_frame_seconds) * F64(ticks_per_second)
    last_frame = now
    while ticks_owed >= 1.0 {
      tick()
      ticks_owed -= 1.0
    }

    paint(canvas)
  }
}

fn tick() {
  for event in @row.tick() {
    if event is :replied(reply) { @chatter.hear(reply, @members, @row.seconds) }
  }
}

fn paint(canvas: HTMLCanvasElement) {
  pen = canvas.get_context("2d") else return
  size = Vector { x: F64(canvas.client_width), y: F64(canvas.client_height) }
  sharpness = min(window.device_pixel_ratio, 2.0)
  (width, height) = ((size.x * sharpness).to_int_clamped(), (size.y * sharpness).to_int_clamped())
  if canvas.width != width or canvas.height != height {
    canvas.width = width
    canvas.height = height
  }

  pen.reset_transform()
  pen.scale(sharpness, sharpness)
  hour = if Window.matches_media("(prefers-color-scheme: dark)") { Hour.night } else { Hour.day }
  scene.draw(pen, Camera(size, F64(@members.size)), @row, @members, @chatter, hour)
}
