// Draws one frame, from back to front.
import browser
import ../cast { Member }
import ../gossip { Gossip }
import ../motion/lot { Lot }
import ./bubbles
import ./camera { Camera }
import ./car_lot
import ./fan
import ./figure
import ./pen { Pen, placed }
import ./sky { Hour }

pub fn draw(pen: Pen, camera: Camera, row: Lot, members: [Member], gossip: Gossip, hour: Hour) {
  pen.line_cap = :round
  pen.line_join = :round
  pen.translate(camera.origin.x, camera.origin.y)
  pen.scale(camera.scale, camera.scale)
  sky.draw(pen, camera, hour, row.seconds)
  car_lot.draw(pen, camera, hour, row.seconds)
  for seat, dancer in row.dancers {
    placed(pen, lot.position(seat), 0.0, () => figure.draw(pen, dancer, members[seat].color))
  }

  // The fans are in front, so that a fallen dancer never hides its controls.
  for seat, dancer in row.dancers {
    placed(pen, lot.position(seat), 0.0, () => {
      fan.draw(pen, members[seat], dancer.fan_turns)
      fan.draw_plate(pen, members[seat], false)
    })
  }

  for remark in gossip.showing(row.seconds, row.dancers.size) {
    bubbles.draw(pen, camera, row, remark)
  }
}
