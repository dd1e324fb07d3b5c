// Draws a dancer's fan, with its dial, and the name plate in front. The origin is at its mouth.
import browser
import math { pi, tau }
import ../cast { Member }
import ../motion/body { fan_height }
import ../motion/vector { Vector, heading }
import ./pen { Pen, disc, ink, letter, oval, placed, polygon, slab, stroke }

pub const hub = Vector { y: 34.0 }
pub const half_width = 46.0

pub const plate = Vector { y: 102.0 }
pub const plate_half_width = 58.0
pub const plate_half_height = 16.0

// The dial is an arc round the grille, with a gap at the bottom.
const dial_radius = 26.0
const dial_start = 0.75 * pi
const dial_sweep = 1.5 * pi

pub fn draw(pen: Pen, member: Member, turns: F64) {
  oval(pen, 0.0, fan_height + 8.0, half_width + 16.0, 9.0, "rgb(0 0 0 / 0.28)")
  for x in [-38.0, 22.0] { slab(pen, x, fan_height - 4.0, 16.0, 13.0, ink, corner: 3.0) }
  slab(pen, -half_width, 0.0, 2.0 * half_width, fan_height + 3.0, "#dfe3ee", corner: 13.0)
  stroke(pen, "#8a91a8", 2.5)
  slab(pen, -37.0, -9.0, 74.0, 13.0, member.color.dark, corner: 5.0)
  draw_blades(pen, turns)
  draw_dial(pen, 1.0, "#aab0c4")
  if member.settings.fan > 0 {
    draw_dial(pen, F64(member.settings.fan) / 100.0, member.color.dark)
  }
}

fn draw_blades(pen: Pen, turns: F64) {
  disc(pen, hub.x, hub.y, 20.0, ink)
  for blade in 0..4 {
    angle = (turns + F64(blade) / 4.0) * tau
    placed(
      pen,
      hub + heading(angle) * 10.0,
      angle + 0.5,
      () => oval(pen, 0.0, 0.0, 5.0, 8.5, "#8f98b8"),
    )
  }

  disc(pen, hub.x, hub.y, 4.0, "#dfe3ee")
}

fn draw_dial(pen: Pen, share: F64, color: Str) {
  pen.begin_path()
  pen.arc(hub.x, hub.y, dial_radius, dial_start, dial_start + dial_sweep * share)
  stroke(pen, color, 5.0)
}

// The plate is an arrow, which points the way that the dancer faces.
pub fn draw_plate(pen: Pen, member: Member, is_chosen: Bool) {
  (nose, half) = (plate_half_width * member.settings.facing.sign, plate_half_height)
  corners = [(-0.9, -half), (0.72, -half), (1.0, 0.0), (0.72, half), (-0.9, half)]
  polygon(
    pen,
    corners.map(((x, y)) => plate + Vector { x: x * nose, y }),
    if is_chosen { "#ffffff" } else { "#2b2d42" },
  )
  pen.close_path()
  stroke(pen, member.color.swatch, 3.5)
  letter(
    pen,
    member.title(),
    -0.03 * nose,
    plate.y + 1.0,
    19.0,
    if is_chosen { ink } else { "#ffffff" },
    widest: 86.0,
  )
}
