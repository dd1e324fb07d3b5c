// Draws speech bubbles, and the dotted line from a dancer's eyes to the hand that it's answering.
import browser
import ../cast { Color, Member }
import ../gossip { Remark, remark_seconds }
import ../motion/lot { Lot }
import ../motion/vector { Vector }
import ../rules/anatomy { crown }
import ../rules/waves { Seat }
import ./camera { Camera }
import ./layout { Area, Bubble, Frame, pixels }
import ./pen { Pen, ink, letter, placed, polygon, set_font, slab, stroke }

const glance_seconds = 1.1
const text_size = 19.0
const smallest_text_pixels = 13.0

// At the size of its text, a bubble is this tall, and this much wider than its words.
const bubble_height = 38.0
const padding = 28.0

// Finds where each remark goes in this frame, given where they were in the last.
pub fn arrange(
  pen: Pen,
  camera: Camera,
  frame: Frame,
  row: Lot,
  remarks: [Remark],
  before: [Bubble],
) -> List<Bubble> {
  scale = max(camera.scale, smallest_text_pixels / text_size)
  height = min(pixels(bubble_height * scale), frame.tallest_bubble())
  set_font(pen, text_size)
  wishes = remarks.sorted_by(remark => remark.starts_at).map(remark => {
    width = pixels((pen.measure_text(remark.words).width + padding) * F64(height) / bubble_height)
    at = camera.to_pixel(perch(row, remark.seat))
    Bubble {
      remark,
      area: Area {
        left: pixels(at.x) - width / 2,
        top: pixels(at.y - 47.0 * scale),
        width,
        height,
      },
    }
  })

  layout.arrange(wishes, before, frame)
}

fn head_of(row: Lot, seat: Seat) -> Vector {
  lot.position(seat) + row.dancers[seat].body.root(crown)
}

// A bubble sits just above this point. It follows only part of its dancer's sway, so that it can be
// read.
fn perch(row: Lot, seat: Seat) -> Vector {
  (above_fan, head) = (lot.position(seat) + Vector { y: -400.0 }, head_of(row, seat))
  Vector { x: above_fan.toward(head, 0.3).x, y: above_fan.toward(head, 0.6).y - 62.0 }
}

// The lines and tails go behind all the bubbles, so that they cover no words.
pub fn draw(pen: Pen, camera: Camera, row: Lot, members: [Member], bubbles: [Bubble]) {
  for bubble in bubbles {
    age = row.seconds - bubble.remark.starts_at
    if bubble.remark.to is some(waver)
        and row.dancers[waver].raised_arm?.side is some(side)
        and age < glance_seconds {
      hand = lot.position(waver) + row.dancers[waver].body.tip(side.hand)
      draw_glance(pen, head_of(row, bubble.remark.seat), hand, age)
    }
  }

  for bubble in bubbles {
    draw_tail(pen, camera, row, bubble, members[bubble.remark.seat].color)
  }

  for bubble in bubbles {
    draw_bubble(pen, camera, row, bubble, members[bubble.remark.seat].color)
  }
}

fn draw_glance(pen: Pen, eyes: Vector, hand: Vector, age: F64) {
  pen.save()
  pen.global_alpha = min((glance_seconds - age) * 4.0, 1.0)
  pen.set_line_dash([0.1, 13.0])
  pen.line_dash_offset = -70.0 * age
  pen.begin_path()
  pen.move_to(eyes.x, eyes.y)
  pen.quadratic_curve_to((eyes.x + hand.x) / 2.0, min(eyes.y, hand.y) - 60.0, hand.x, hand.y)
  stroke(pen, "#ffffff", 6.0)
  pen.restore()
}

// A bubble pops up from its middle, and shrinks away again.
fn growth(row: Lot, remark: Remark) -> F64 {
  age = row.seconds - remark.starts_at
  min(min(age, remark_seconds - age) * 8.0, 1.0)
}

fn middle_of(area: Area, camera: Camera) -> Vector {
  camera.to_lot(Vector {
    x: F64(area.left) + F64(area.width) / 2.0,
    y: F64(area.top) + F64(area.height) / 2.0,
  })
}

// The tail reaches to the speaker's head, however far the bubble has had to go.
fn draw_tail(pen: Pen, camera: Camera, row: Lot, bubble: Bubble, color: Color) {
  seat = bubble.remark.seat
  size = growth(row, bubble.remark)
  root = Vector { x: perch(row, seat).x, y: middle_of(bubble.area, camera).y }
  head = head_of(row, seat)
  tip = root.toward(head + (root - head).at_most(34.0), size)
  half = Vector { x: 0.25 * F64(bubble.area.height) * size / camera.scale }
  polygon(pen, [root - half, tip, root + half], color.swatch)
  stroke(pen, ink, 1.0 / camera.scale)
}

fn draw_bubble(pen: Pen, camera: Camera, row: Lot, bubble: Bubble, color: Color) {
  (remark, area) = (bubble.remark, bubble.area)
  zoom = F64(area.height) / bubble_height
  size = zoom / camera.scale * growth(row, remark)
  width = F64(area.width) / zoom
  paper = if remark.is_excuse { "#fff0a8" } else { "#ffffff" }
  placed(pen, middle_of(area, camera), 0.0, () => {
    pen.scale(size, size)
    slab(pen, 1.0 - width / 2.0, -18.0, width - 2.0, 36.0, color.swatch, corner: 15.0)
    stroke(pen, ink, 1.5)
    slab(pen, 5.0 - width / 2.0, -14.0, width - 10.0, 28.0, paper, corner: 11.0)
    letter(pen, remark.words, 0.0, 1.0, text_size, ink, widest: width - padding + 2.0)
  })
}
