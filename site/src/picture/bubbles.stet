// Draws speech bubbles, and the dotted line from a dancer's eyes to the hand that it's answering.
import browser
import ../gossip { Remark, remark_seconds }
import ../motion/lot { Lot }
import ../motion/vector { Vector }
import ../rules/anatomy { crown }
import ./camera { Camera }
import ./pen { Pen, ink, letter, placed, polygon, set_font, slab, stroke }

const glance_seconds = 1.1
const text_size = 19.0
const smallest_text_pixels = 13.0

pub fn draw(pen: Pen, camera: Camera, row: Lot, remark: Remark) {
  age = row.seconds - remark.starts_at
  head = lot.position(remark.seat) + row.dancers[remark.seat].body.root(crown)
  if remark.to is some(waver)
      and row.dancers[waver].raised_arm is some(side)
      and age < glance_seconds {
    draw_glance(pen, head, lot.position(waver) + row.dancers[waver].body.tip(side.hand), age)
  }

  // A bubble follows only part of its dancer's sway, so that it can be read.
  above_fan = lot.position(remark.seat) + Vector { y: -400.0 }
  draw_bubble(
    pen,
    camera,
    remark,
    Vector { x: above_fan.toward(head, 0.3).x, y: above_fan.toward(head, 0.6).y - 62.0 },
    age,
  )
}

fn draw_glance(pen: Pen, eyes: Vector, hand: Vector, age: F64) {
  pen.save()
  pen.global_alpha = min((glance_seconds - age) * 4.0, 1.0)
  pen.set_line_dash([0.1, 13.0])
  pen.line_dash_offset = -70.0 * age
  pen.begin_path()
  pen.move_to(eyes.x, eyes.y)
  pen.quadratic_curve_to((eyes.x + hand.x) / 2.0, min(eyes.y, hand.y) - 60.0, hand.x, hand.y)
  stroke(pen, "#ffffff", 6.0)
  pen.restore()
}

// The bubble pops up from the tip of its tail, and keeps within the canvas.
fn draw_bubble(pen: Pen, camera: Camera, remark: Remark, tail: Vector, age: F64) {
  zoom = max(smallest_text_pixels / (text_size * camera.scale), 1.0)
  set_font(pen, text_size)
  half = pen.measure_text(remark.words).width / 2.0 + 13.0
  room_left = (tail.x - camera.top_left().x) / zoom - 4.0
  room_right = (camera.bottom_right().x - tail.x) / zoom - 4.0
  shift = max(half - room_left, 0.0) - max(half - room_right, 0.0)
  size = zoom * min(min(age, remark_seconds - age) * 8.0, 1.0)
  paper = if remark.is_excuse { "#fff0a8" } else { "#ffffff" }
  placed(pen, tail, 0.0, () => {
    pen.scale(size, size)
    slab(pen, shift - half, -46.0, 2.0 * half, 36.0, paper, corner: 15.0)
    stroke(pen, ink, 2.0)
    polygon(pen, [Vector { x: -8.0, y: -12.0 }, Vector {}, Vector { x: 8.0, y: -12.0 }], paper)
    letter(pen, remark.words, shift, -27.0, text_size, ink)
  })
}
