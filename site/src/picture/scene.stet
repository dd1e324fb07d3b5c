// Draws one frame, from back to front.
import browser
import ../cast { Member }
import ../motion/lot { Lot }
import ../rules/rig { Place }
import ./bubbles
import ./camera { Camera }
import ./car_lot
import ./fan
import ./figure
import ./layout { Bubble }
import ./pen { Pen, placed }
import ./rigging
import ./sky { Hour }

// The choices that change how the row is shown.
pub data Showing { hour: Hour, chosen_seat: Int, shows_air: Bool, marked: Place? }

pub fn draw(
  pen: Pen,
  camera: Camera,
  row: Lot,
  members: [Member],
  speech: [Bubble],
  showing: Showing,
) {
  pen.line_cap = :round
  pen.line_join = :round
  pen.translate(camera.origin.x, camera.origin.y)
  pen.scale(camera.scale, camera.scale)
  sky.draw(pen, camera, showing.hour, row.seconds)
  car_lot.draw(pen, camera, showing.hour, row.seconds)
  if showing.shows_air { dim(pen, camera) }

  // The chosen dancer is drawn last, so that its neighbors never hide it.
  seats = List.filled_by(row.dancers.size, seat => seat)
  for seat in seats.sorted_by(seat => seat == showing.chosen_seat) {
    placed(pen, lot.position(seat), 0.0, () => {
      figure.draw(pen, row.dancers[seat], members[seat].color, showing.shows_air)
    })
  }

  // The fans are in front, so that a fallen dancer never hides its controls.
  for seat, dancer in row.dancers {
    placed(pen, lot.position(seat), 0.0, () => {
      fan.draw(pen, members[seat], dancer.fan_turns)
      fan.draw_plate(pen, members[seat], seat == showing.chosen_seat)
    })
  }

  // No dancer or fan hides a clip or a string, so that it can always be tapped.
  for seat, dancer in row.dancers {
    placed(pen, lot.position(seat), 0.0, () => {
      rigging.draw(pen, camera, dancer, seat, members[seat].color)
    })
  }

  if showing.marked is some(place) {
    at = row.dancers[showing.chosen_seat].body.root(place.neck)
    rigging.draw_mark(pen, camera, lot.position(showing.chosen_seat) + at)
  }

  bubbles.draw(pen, camera, row, members, speech)
}

// The colors of the air would be lost against the sky.
fn dim(pen: Pen, camera: Camera) {
  (corner, size) = (camera.top_left(), camera.size / camera.scale)
  pen.fill_style = "rgb(70 70 95 / 0.8)"
  pen.fill_rect(corner.x, corner.y, size.x, size.y)
}
