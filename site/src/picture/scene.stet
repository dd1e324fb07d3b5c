// Draws one frame, from back to front.
import browser
import ../cast { Member }
import ../motion/lot { Lot }
import ./camera { Camera }
import ./car_lot
import ./fan
import ./figure
import ./pen { Pen, placed }
import ./sky { Hour }

pub fn draw(pen: Pen, camera: Camera, row: Lot, members: [Member], hour: Hour) {
  pen.line_cap = :round
  pen.line_join = :round
  pen.translate(camera.origin.x, camera.origin.y)
  pen.scale(camera.scale, camera.scale)
  sky.draw(pen, camera, hour, row.seconds)
  car_lot.draw(pen, camera, hour, row.seconds)
  for seat, dancer in row.dancers {
    placed(pen, lot.position(seat), 0.0, () => figure.draw(pen, dancer, members[seat].color))
  }

  // The fans are in front, so that a fallen dancer never hides its controls.
  for seat, dancer in row.dancers {
    placed(pen, lot.position(seat), 0.0, () => {
      fan.draw(pen, members[seat], dancer.fan_turns)
      fan.draw_plate(pen, members[seat], false)
    })
  }
}
