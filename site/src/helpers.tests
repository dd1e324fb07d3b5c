import json
import test_tabs { BrowserTab, TestColor, css, open_blank_tab, role, wait }
import ./cast { Lineup }
import ./motion/lot
import ./motion/vector { Vector }
import ./picture/camera { Camera }
import ./rules/rig { Rig }

// Every frame has to be painted, so the window is small and the frames are few.
pub fn open_lot() -> BrowserTab {
  tab = open_blank_tab()
  tab.resize(900, 560)
  tab.set_frame_rate(10)
  tab.visit("/")
  tab
}

pub fn open_window(width: Int, height: Int, is_touched: Bool) -> BrowserTab {
  tab = open_blank_tab()
  if is_touched { tab.add_touch_screen() }
  tab.resize(width, height)
  tab.set_frame_rate(10)
  tab.visit("/")
  tab
}

pub fn chosen(tab: BrowserTab) -> Text { tab.texts(css("[aria-selected=true]"))[0] }

pub fn middle_of(tab: BrowserTab, target: Str) -> Vector {
  box = tab.bounding_box(target)
  Vector { x: box.x + box.width / 2.0, y: box.y + box.height / 2.0 }
}

// Taps a point of the window, whatever is there, and doesn't scroll to anything first.
pub fn tap_at(tab: BrowserTab, spot: Vector) {
  front = if tab.count(role(:dialog)) > 0 { role(:dialog) } else { css("html") }
  corner = tab.bounding_box(front)
  tab.finger_down(front, spot.x - corner.x, spot.y - corner.y)
  tab.finger_up()
}

// The pixel of the canvas that's this far from the mouth of a seat's fan.
pub fn pixel(tab: BrowserTab, seat: Int, x: F64, y: F64, seats: Int = 5) -> Vector {
  box = tab.bounding_box(css("canvas"))
  Camera(Vector { x: box.width, y: box.height }, F64(seats))
    .to_pixel(lot.position(seat) + Vector { x, y })
}

pub fn point_at(tab: BrowserTab, seat: Int, x: F64, y: F64, seats: Int = 5) {
  at = pixel(tab, seat, x, y, seats: seats)
  tab.point_at(css("canvas"), at.x, at.y)
}

pub fn saved_row(tab: BrowserTab) -> Lineup? {
  text = try tab.stored(:local, "lineup")
  json.try_decode<Lineup>(text) else panic("the saved row can't be read")
}

// What the browser has saved of a dancer's clips and strings.
pub fn saved_rig(tab: BrowserTab, seat: Int) -> Rig {
  lineup = saved_row(tab) else return Rig {}
  lineup.members[seat].settings.rig
}

pub fn color_at(tab: BrowserTab, seat: Int, x: F64, y: F64, seats: Int = 5) -> TestColor {
  at = pixel(tab, seat, x, y, seats: seats)
  tab.color_at(css("canvas"), at.x, at.y)
}

// Whether this is Gus's fabric, lit or shaded.
pub fn is_red(color: TestColor) -> Bool { color.r > 170 and color.r > color.g + 100 }

// Whether Gus is speaking. The air view dims the clouds, so nothing else up there is white then.
pub fn has_bubble(tab: BrowserTab, seats: Int = 5) -> Bool {
  any step in 0..6 {
    color_at(tab, 0, -60.0, -430.0 - F64(step) * 12.0, seats: seats)
      == TestColor { r: 255, g: 255, b: 255, a: 255 }
  }
}

// A phone, on which dancers have been added until there are seven.
pub fn open_full_phone() -> BrowserTab {
  tab = open_blank_tab()
  tab.resize(390, 800)
  tab.set_frame_rate(10)
  tab.visit("/")
  for _ in 0..4 { tab.click("Add a dancer") }
  tab
}

// The name on the chosen tab, if all of that tab can be seen.
pub fn tab_in_view(tab: BrowserTab) -> Text? {
  wait(300ms)
  strip = tab.bounding_box(css("[role=tablist]"))
  chosen = tab.bounding_box(css("[aria-selected=true]"))
  if chosen.x < strip.x - 1.0 or chosen.x + chosen.width > strip.x + strip.width + 1.0 {
    return none
  }

  tab.texts(css("[aria-selected=true]"))[0]
}
