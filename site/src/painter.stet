// Puts the show on the canvas, and says where the camera is.
import browser
import ./choice
import ./motion/vector { Vector }
import ./picture/bubbles
import ./picture/camera { Camera }
import ./picture/layout { Area, Bubble, Frame, pixels }
import ./picture/scene { Showing }
import ./picture/sky { Hour }
import ./roster
import ./stage
import ./tools
import ./viewing

// This trails the number of dancers, so that the camera glides when one comes or goes.
var seats_in_view = F64(roster.members.size)

// Where the bubbles were in the last frame.
var speech = List<Bubble>()

pub fn camera(size: Vector) -> Camera { Camera(size, @seats_in_view) }

pub fn glide(seconds: F64) {
  @seats_in_view += (F64(roster.members.size) - @seats_in_view) * seconds * 8.0
}

pub fn paint(canvas: HTMLCanvasElement) {
  pen = canvas.get_context("2d") else return
  size = Vector { x: F64(canvas.client_width), y: F64(canvas.client_height) }
  sharpness = min(window.device_pixel_ratio, 2.0)
  (width, height) = ((size.x * sharpness).to_int_clamped(), (size.y * sharpness).to_int_clamped())
  if canvas.width != width or canvas.height != height {
    canvas.width = width
    canvas.height = height
  }

  pen.reset_transform()
  pen.scale(sharpness, sharpness)
  hour = if Window.matches_media("(prefers-color-scheme: dark)") { Hour.night } else { Hour.day }
  showing = Showing {
    hour,
    chosen_seat: choice.seat,
    shows_air: viewing.shows_air,
    marked: tools.place,
  }

  remarks = stage.chatter.showing(stage.row.seconds, stage.row.dancers.size)
  @speech = bubbles.arrange(pen, camera(size), frame_of(canvas), stage.row, remarks, @speech)
  scene.draw(pen, camera(size), stage.row, roster.members, @speech, showing)
}

fn frame_of(canvas: HTMLCanvasElement) -> Frame {
  corner = canvas.get_bounding_client_rect()
  var hidden = List<Area>()
  for node in document.query_selector_all(".lot header > *, .toasts > *") {
    box = (node.as<HTMLElement>() else continue).get_bounding_client_rect()
    hidden.push(Area {
      left: pixels(box.x - corner.x),
      top: pixels(box.y - corner.y),
      width: pixels(box.width),
      height: pixels(box.height),
    })
  }

  Frame { width: canvas.client_width, height: canvas.client_height, hidden }
}
