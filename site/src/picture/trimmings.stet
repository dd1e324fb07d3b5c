// Draws what's on a dancer: its streamers, its vents, its belt and any fingers that pinch it.
import browser
import math { pi }
import ../motion/body { fan_height }
import ../motion/vector { Vector, heading, turn_between }
import ../rules/air { Percent, firm }
import ./outline { Rib }
import ./pen { Pen, disc, ink, line, oval, placed, slab, stroke }

pub const vent_radius = 8.0

const streamer_links = 5

// How hard the air blows out of an opening that has this pressure behind it, from 0 to 1.
pub fn blast(pressure: Int) -> F64 { min(3.0 * F64(pressure) / F64(firm), 1.0) }

// The hair on a head, or the fingers on a cuff.
pub data Fringe { count: Int, length: F64, color: Literal }

// Streamers fly straight out in a blast, and droop without one.
pub fn draw_fringe(pen: Pen, fringe: Fringe, opening: Rib, force: F64, seconds: F64) {
  for index in 0..fringe.count {
    side = (F64(index) + 0.5) / F64(fringe.count) * 2.0 - 1.0
    blown = opening.along().angle() + side * 0.55
    var points: List<Vector> = [opening.at(side)], end = opening.at(side)
    for link in 1..=streamer_links {
      share = F64(link) / F64(streamer_links)
      flutter = (seconds * 24.0 + F64(index) * 2.1 - share * 5.0).sin() * 0.75 * share * force
      droop = turn_between(blown, pi) * (1.0 - force) * share.sqrt()
      end += heading(blown + flutter + droop) * (fringe.length / F64(streamer_links))
      points.push(Vector { x: end.x, y: min(end.y, fan_height + 12.0) })
    }

    line(pen, points, fringe.color, 5.0)
  }
}

pub fn draw_shut_vent(pen: Pen, rib: Rib, color: Str) {
  placed(pen, rib.middle, rib.along().angle(), () => {
    disc(pen, 0.0, 0.0, vent_radius, color)
    stroke(pen, "rgb(0 0 0 / 0.3)", 1.5)
    for x in [-2.4, 2.4] { disc(pen, x, 0.0, 1.3, "rgb(0 0 0 / 0.4)") }
  })
}

// An open vent's cap dangles beside it, and its air streams out to one side.
pub fn draw_open_vent(pen: Pen, rib: Rib, color: Str, force: F64, seconds: F64, side: F64) {
  placed(pen, rib.middle, rib.along().angle(), () => {
    oval(pen, -13.0 * side, 5.0 + 2.0 * force * (seconds * 30.0).sin(), 4.0, 8.0, color)
    disc(pen, 0.0, 0.0, vent_radius, ink)
    stroke(pen, color, 2.5)
    for wisp in 0..9 {
      age = (seconds * 2.4 + F64(wisp) * 0.37).floor_mod(1.0)
      at = heading(side * (1.35 + 0.13 * F64(wisp % 5 - 2))) * (8.0 + 80.0 * age * force)
      disc(pen, at.x, at.y, 3.0 + 8.0 * age, "rgb(255 255 255 / {0.75 * force * (1.0 - age)})")
    }
  })
}

pub fn draw_belt(pen: Pen, rib: Rib, tightness: Percent) {
  half = rib.across.length() + 3.0
  placed(pen, rib.middle, rib.along().angle(), () => {
    slab(pen, -half, -5.0, 2.0 * half + F64(tightness) * 0.2, 10.0, "#4a2c1a", corner: 4.0)
    pen.stroke_style = "#ffd86b"
    pen.line_width = 2.5
    pen.stroke_rect(-5, -6, 10, 12)
  })
}

// A gloved finger and thumb, which close in as the neck narrows.
pub fn draw_fingers(pen: Pen, rib: Rib) {
  gap = rib.across.length()
  placed(pen, rib.middle, rib.along().angle(), () => {
    for x in [-gap - 30.0, gap - 2.0] {
      slab(pen, x, -10.0, 32.0, 20.0, "#ffffff", corner: 10.0)
      stroke(pen, ink, 2.5)
    }
  })
}
