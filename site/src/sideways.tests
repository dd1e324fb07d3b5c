// The page in a window that's too short for all of it, as on a phone that's held sideways.
import test_tabs { BoundingBox, BrowserTab, css, role, wait }
import ./helpers { activity, chosen, middle_of, open_lot, pixel, tap_at }
import ./motion/vector { Vector }

with test_tabs

fn scrolled(tab: BrowserTab) -> F64 { -tab.bounding_box(css("html")).y }

// Slides a finger up or down from a point of the window.
fn swipe(tab: BrowserTab, from: Vector, distance: F64) {
  y = from.y + scrolled(tab)
  tab.finger_down(css("html"), from.x, y)
  tab.finger_move(css("html"), from.x, y + distance)
  tab.finger_up()
}

// Swipes on whatever shows beneath the lot until a point of the page is in the window, and returns
// where it is then. A test's own `tap` would scroll where no finger can.
fn swipe_to(tab: BrowserTab, point: Vector, height: F64) -> Vector {
  for _ in 0..12 {
    y = point.y - scrolled(tab)
    if 15.0 <= y <= height - 15.0 { return Vector { x: point.x, y } }
    beneath_lot = max(tab.bounding_box(css(".ticker")).y + 10.0, 90.0)
    from = Vector { x: 150.0, y: min(beneath_lot, height - 30.0) }

    // A finger can't slide past the bottom of the window.
    swipe(tab, from, if y < 15.0 { min(80.0, height - 1.0 - from.y) } else { -80.0 })
  }

  panic("swiping doesn't bring it into view")
}

fn swipe_and_tap(tab: BrowserTab, target: Str, height: Int) {
  tap_at(tab, swipe_to(tab, middle_of(tab, target) + Vector { y: scrolled(tab) }, F64(height)))
}

test "on a sideways phone, taps and swipes choose Rita, move her, wave hello and choose Clip" {
  set_time_limit(3m)
  (width, height, is_turned) =
    each((667, 375, false), (640, 360, false), (844, 310, false), (667, 375, true))
  (first_width, first_height) = if is_turned { (height, width) } else { (width, height) }
  tab = open_lot(width: first_width, height: first_height, is_touched: true)
  tab.resize(width, height)
  for target in [role(:tab, "Rita"), "Move the dancer left", "Wave hello", "Clip"] {
    swipe_and_tap(tab, target, height)
  }

  wait(500ms)
  expect tab.texts(role(:tab))[..2] == ["Rita", "Gus"] and chosen(tab) == "Rita"
  expect activity(tab) == "Waving" and tab.is_visible("Put on")
}

test "on a sideways phone, dragging a fan or a dancer doesn't scroll the page" {
  set_time_limit(3m)
  (width, height) = each((667, 375), (640, 360), (844, 310))
  tab = open_lot(width: width, height: height, is_touched: true)
  seats = tab.count(role(:tab))
  fan = pixel(tab, 0, 0.0, 34.0, seats: seats)
  expect fan.y < F64(height)
  swipe(tab, fan, -45.0)
  expect tab.value("Fan") == "90" and scrolled(tab) == 0.0
  swipe(tab, pixel(tab, 1, 0.0, -28.0, seats: seats), -100.0)
  expect chosen(tab) == "Rita" and scrolled(tab) == 0.0
}

test "any window opens on whole dancers, and a finger can swipe to every control and back" {
  set_time_limit(3m)
  (width, height) = (each(320, 568, 667, 721, 844, 1100), each(280, 310, 375, 450, 520, 667))
  tab = open_lot(width: width, height: height, is_touched: true)
  tab.set_frame_rate(2)

  // This shows the longest hint, and the Resume button.
  tab.store(:local, "tricks", `["pinch","bend","vent","gale","prank"]`)
  tab.press("p")
  wait(500ms)
  seats = tab.count(role(:tab))
  floating = tab.bounding_boxes(css("h1, .hint, .lot button"))
  for seat in 0..seats {
    head = pixel(tab, seat, -30.0, -370.0, seats: seats)
    plate = pixel(tab, seat, 30.0, 120.0, seats: seats)
    expect head.y >= 0.0 and plate.y <= F64(height)
    dancer = BoundingBox { x: head.x, y: head.y, width: plate.x - head.x, height: plate.y - head.y }

    // On a sideways phone, there's no sky to spare for a second row of these.
    if width >= 568 and height <= 520 { expect not floating.any(box => box.overlaps(dancer)) }
  }

  controls = tab.bounding_boxes(css(".deck :is(button, input)"))
  for box in controls + tab.bounding_boxes(css(".lot button")) {
    _ = swipe_to(tab, Vector { x: box.x, y: box.y + box.height / 2.0 }, F64(height))
  }
}
