// Draws one frame, from back to front.
import browser
import ../cast { Member }
import ../motion/lot { Lot }
import ./camera { Camera }
import ./fan
import ./figure
import ./pen { Pen, placed }

pub fn draw(pen: Pen, camera: Camera, row: Lot, members: [Member]) {
  pen.line_cap = :round
  pen.line_join = :round
  pen.fill_style = "#bfe6ff"
  pen.fill_rect(0, 0, camera.size.x, camera.size.y)
  pen.translate(camera.origin.x, camera.origin.y)
  pen.scale(camera.scale, camera.scale)
  for seat, dancer in row.dancers {
    placed(pen, lot.position(seat), 0.0, () => figure.draw(pen, dancer, members[seat].color))
  }

  // The fans are in front, so that a fallen dancer never hides its controls.
  for seat, dancer in row.dancers {
    placed(pen, lot.position(seat), 0.0, () => {
      fan.draw(pen, members[seat], dancer.fan_turns)
      fan.draw_plate(pen, members[seat], false)
    })
  }
}
