// Draws a dancer's face, which looks the way that the dancer faces.
import browser
import math { pi }
import ../motion/dancer { Dancer }
import ../motion/vector { Vector }
import ./outline { Rib, spine_radius }
import ./pen { Pen, disc, ink, line, oval, placed, stroke }

const blink_every_seconds = 4.3
const blink_seconds = 0.13

type Expression = asleep | squeezed | delighted | woozy | grinning

fn expression(dancer: Dancer) -> Expression {
  if dancer.settings.fan == 0 { return :asleep }
  if dancer.is_pinched() or not dancer.grips.is_empty() or dancer.settings.belt >= 85 {
    return :squeezed
  }

  if dancer.is_greeting() { return :delighted }
  if dancer.tube.fold is none { :grinning } else { :woozy }
}

// The eyes and the mouth are each printed on a rib, so the face bends and stretches with the tube.
pub fn draw(pen: Pen, dancer: Dancer, eye_rib: Rib, mouth_rib: Rib) {
  look = expression(dancer)
  gaze = dancer.settings.facing.sign
  is_blinking = dancer.seconds.floor_mod(blink_every_seconds) < blink_seconds
  print_on(pen, mouth_rib, gaze, () => draw_mouth(pen, look))
  print_on(pen, eye_rib, gaze, () => {
    for x in [-10.5, 10.5] {
      if look == :asleep or is_blinking {
        draw_shut_eye(pen, x)
      } else {
        draw_eye(pen, x, gaze, look)
      }
    }
  })
}

fn print_on(pen: Pen, rib: Rib, gaze: F64, paint: fn()) {
  stretch = (rib.across.length() / spine_radius).clamp(0.6, 1.4)
  placed(pen, rib.at(0.14 * gaze), rib.along().angle(), () => {
    pen.scale(stretch, 0.5 + stretch / 2.0)
    paint()
  })
}

fn draw_shut_eye(pen: Pen, x: F64) {
  pen.begin_path()
  pen.arc(x, -2, 7, 0.15 * pi, 0.85 * pi)
  stroke(pen, ink, 3.0)
}

fn draw_eye(pen: Pen, x: F64, gaze: F64, look: Expression) {
  height = if look == :squeezed { 16.0 } else { 13.5 }
  oval(pen, x, 0.0, 10.5, height, "#ffffff")
  stroke(pen, ink, 1.6)
  (pupil, radius) = match look {
    :squeezed => (Vector { x }, 2.8)
    :woozy => (Vector { x: x * 0.65, y: x * 0.45 }, 4.6)
    else => (Vector { x: x + 4.0 * gaze, y: 0.5 }, 5.6)
  }

  disc(pen, pupil.x, pupil.y, radius, ink)
  disc(pen, pupil.x - radius * 0.3, pupil.y - radius * 0.4, radius * 0.3, "#ffffff")
}

fn draw_mouth(pen: Pen, look: Expression) {
  match look {
    :asleep => oval(pen, 0.0, 0.0, 4.0, 3.0, ink)
    :squeezed => oval(pen, 0.0, 3.0, 7.0, 10.0, ink)
    :woozy => line(
      pen,
      List.filled_by(5, i => Vector { x: F64(i - 2) * 7.0, y: F64(i % 2) * 5.0 }),
      ink,
      3.5,
    )
    :grinning => draw_smile(pen, 15.0)
    :delighted => draw_smile(pen, 25.0)
  }
}

fn draw_smile(pen: Pen, depth: F64) {
  pen.begin_path()
  pen.ellipse(0, -5, 16, depth, 0, 0, pi)
  pen.fill_style = ink
  pen.fill()
  oval(pen, 0.0, depth * 0.75 - 5.0, 7.5, depth * 0.2, "#ff7a8a")
  line(pen, [Vector { x: -11.0, y: -2.0 }, Vector { x: 11.0, y: -2.0 }], "#ffffff", 4.0)
}
