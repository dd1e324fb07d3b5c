import ../rules/rig { Spot }
import ../rules/settings { Settings }

test "wherever a string is tied, its balloon or peg is in the picture, and a peg is clear of the fans" (
  end: End,
  spot: Spot,
) {
  seats = each(1, 3, 7)
  camera = Camera(each(Vector { x: 390.0, y: 488.0 }, Vector { x: 1280.0, y: 650.0 }), F64(seats))
  var dancer = Dancer(Settings {}, 1)
  dancer.settings.rig.set_string(end, spot)
  for seat in 0..seats {
    found = cord(dancer, end, seat, camera) else panic("there's no cord")
    anchor = lot.position(seat) + found.anchor
    at = camera.to_pixel(anchor)
    expect 6.0 < at.x < camera.size.x - 6.0 and 50.0 < at.y < camera.size.y - 6.0
    expect not found.is_pegged
      or every fan in 0..seats { (anchor.x - lot.position(fan).x).abs() > 60.0 }
  }
}

test "on a phone with seven dancers, a clip is still thirty pixels long" {
  camera = Camera(Vector { x: 390.0, y: 488.0 }, 7.0)
  expect (jaw_length + handle_length) * zoom(camera) * camera.scale >= 30.0
}
