import test_tabs { BrowserTab, TestColor, css }
import ./motion/lot
import ./motion/vector { Vector }
import ./picture/camera { Camera }

// The pixel of the canvas that's this far from the mouth of a seat's fan.
pub fn pixel(tab: BrowserTab, seat: Int, x: F64, y: F64, seats: Int = 5) -> Vector {
  box = tab.bounding_box(css("canvas"))
  Camera(Vector { x: box.width, y: box.height }, F64(seats))
    .to_pixel(lot.position(seat) + Vector { x, y })
}

pub fn color_at(tab: BrowserTab, seat: Int, x: F64, y: F64, seats: Int = 5) -> TestColor {
  at = pixel(tab, seat, x, y, seats: seats)
  tab.color_at(css("canvas"), at.x, at.y)
}
