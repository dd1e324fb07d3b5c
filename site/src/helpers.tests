// What the page tests share.
import json
import test_tabs { BoundingBox, BrowserTab, TestColor, css, open_blank_tab, role, wait }
import ./cast { Lineup }
import ./motion/lot
import ./motion/vector { Vector }
import ./picture/camera { Camera }
import ./rules/air { Percent }
import ./rules/anatomy { Side }
import ./rules/rig { Rig }

// Opening the page. Use `open_lot` unless the test needs dancers who have already had time to fill.

// Opens the page on whatever is saved, so a test's first call is a first visit. Every frame has to
// be painted, so the usual window is small and the frames are few.
pub fn open_lot(
  width: Int = 900,
  height: Int = 560,
  is_touched: Bool = false,
  is_motion_reduced: Bool = false,
) -> BrowserTab {
  tab = open_blank_tab()
  if is_touched { tab.add_touch_screen() }
  if is_motion_reduced { tab.set_reduced_motion(true) }
  tab.resize(width, height)
  tab.set_frame_rate(10)
  tab.visit("/")
  tab
}

// Opens a saved row of the first few regulars, one for each fan, and gives them three seconds to
// fill. Gus is chosen. They face as they usually do, so he faces Rita, unless there are `facings`.
pub fn open_row(fans: [Percent], facings: [Side] = []) -> BrowserTab {
  var lineup = Lineup(fans.size)
  for id, fan in fans {
    lineup.change(id, (edit member) => member.settings.fan = fan)
  }

  for id, facing in facings {
    lineup.change(id, (edit member) => member.settings.facing = facing)
  }

  tab = open_lot()
  save_row(tab, lineup)
  tab.reload()
  wait(3s)
  tab
}

// Changing the row through the controls.

// Adds dancers until there are seven, which leaves the last of them chosen.
pub fn fill_row(tab: BrowserTab) {
  for _ in tab.count(role(:tab))..7 { tab.click("Add a dancer") }
}

// Names the chosen dancer.
pub fn rename(tab: BrowserTab, name: Str) {
  tab.click("Name and color")
  tab.type("Name", name)
  tab.click("Done")
}

// The saved row.

// Saves a row as another tab would.
pub fn save_row(tab: BrowserTab, lineup: Lineup, is_heard: Bool = true) {
  tab.store(:local, "lineup", json.encode(lineup), is_heard: is_heard)
}

pub fn saved_row(tab: BrowserTab) -> Lineup? {
  text = try tab.stored(:local, "lineup")
  json.try_decode<Lineup>(text) else panic("the saved row can't be read")
}

// What the browser has saved of a dancer's clips and strings.
pub fn saved_rig(tab: BrowserTab, seat: Int) -> Rig {
  lineup = saved_row(tab) else return Rig {}
  lineup.members[seat].settings.rig
}

// Reading the controls.

pub fn only_text(tab: BrowserTab, selector: Str) -> Text {
  [text] = tab.texts(css(selector)) else panic("there isn't just one {selector}")
  text
}

// The names on the tabs, as in "Gus Rita Otis".
pub fn names(tab: BrowserTab) -> Text { tab.texts(role(:tab)).join(" ") }

pub fn chosen(tab: BrowserTab) -> Text { only_text(tab, "[aria-selected=true]") }
pub fn tally(tab: BrowserTab) -> Text { only_text(tab, ".tally") }
pub fn rig_status(tab: BrowserTab) -> Text { only_text(tab, "#rig-status") }

// What the chosen dancer is doing, and then the air that's coming in, is held and is going out.
pub fn gauge(tab: BrowserTab) -> List<Text> { tab.texts(css(".gauge dd")) }
pub fn activity(tab: BrowserTab) -> Text { gauge(tab)[0] }

// The chosen dancer's fan, and then its belt.
pub fn readings(tab: BrowserTab) -> List<Text> { tab.texts(css(".reading")) }

// The chosen dancer's open vents, and then the way that it faces.
pub fn pressed(tab: BrowserTab) -> List<Text> { tab.texts(css(".knob [aria-pressed=true]")) }

// The name on the chosen tab, if all of that tab can be seen.
pub fn tab_in_view(tab: BrowserTab) -> Text? {
  wait(300ms)
  strip = tab.bounding_box(css("[role=tablist]"))
  box = tab.bounding_box(css("[aria-selected=true]"))
  if box.x < strip.x - 1.0 or box.x + box.width > strip.x + strip.width + 1.0 { return none }
  chosen(tab)
}

// Places in the window.

pub fn expect_apart(boxes: [BoundingBox]) {
  for index, box in boxes { expect not boxes[..index].any(other => other.overlaps(box)) }
}

pub fn middle_of(tab: BrowserTab, target: Str) -> Vector {
  box = tab.bounding_box(target)
  Vector { x: box.x + box.width / 2.0, y: box.y + box.height / 2.0 }
}

// Taps a point of the window, whatever is there, and doesn't scroll to anything first.
pub fn tap_at(tab: BrowserTab, spot: Vector) {
  front = if tab.count(role(:dialog)) > 0 { role(:dialog) } else { css("html") }
  corner = tab.bounding_box(front)
  tab.finger_down(front, spot.x - corner.x, spot.y - corner.y)
  tab.finger_up()
}

// Places on the lot. Each is `x` and `y` from the mouth of a seat's fan, in a row of `seats`.

pub fn pixel(tab: BrowserTab, seat: Int, x: F64, y: F64, seats: Int = 5) -> Vector {
  box = tab.bounding_box(css("canvas"))
  Camera(Vector { x: box.width, y: box.height }, F64(seats))
    .to_pixel(lot.position(seat) + Vector { x, y })
}

// Takes the mouse there.
pub fn point_at(tab: BrowserTab, seat: Int, x: F64, y: F64, seats: Int = 5) {
  at = pixel(tab, seat, x, y, seats: seats)
  tab.point_at(css("canvas"), at.x, at.y)
}

// Puts a finger there, and leaves it down.
pub fn touch(tab: BrowserTab, seat: Int, x: F64, y: F64, seats: Int = 5, finger: Int = 1) {
  at = pixel(tab, seat, x, y, seats: seats)
  tab.finger_down(css("canvas"), at.x, at.y, finger: finger)
}

pub fn color_at(tab: BrowserTab, seat: Int, x: F64, y: F64, seats: Int = 5) -> TestColor {
  at = pixel(tab, seat, x, y, seats: seats)
  tab.color_at(css("canvas"), at.x, at.y)
}

// Whether this is Gus's fabric, lit or shaded.
pub fn is_red(color: TestColor) -> Bool { color.r > 170 and color.r > color.g + 100 }

pub fn is_gus_up(tab: BrowserTab, seat: Int = 0, seats: Int = 5) -> Bool {
  any step in -4..=4 {
    is_red(color_at(tab, seat, F64(step) * 20.0, -250.0, seats: seats))
  }
}

// Whether Gus is speaking. The air view dims the clouds, so nothing else up there is white then.
pub fn has_bubble(tab: BrowserTab, seats: Int = 5) -> Bool {
  any step in 0..6 {
    color_at(tab, 0, -60.0, -430.0 - F64(step) * 12.0, seats: seats)
      == TestColor { r: 255, g: 255, b: 255, a: 255 }
  }
}
