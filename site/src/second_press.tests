import test_tabs { BoundingBox, BrowserTab, css, role, wait }
import ./cast { Lineup }
import ./helpers { middle_of, open_lot, save_row, saved_rig, tap_at }
import ./motion/vector { Vector }

with test_tabs

const add = "Add a dancer"
const remove = "Remove the last dancer"

fn click_in_place(tab: BrowserTab, times: Int) {
  for _ in 0..times {
    tab.pointer_down()
    tab.pointer_up()
    wait(1s)
  }
}

test "clicks on one spot take the row down to Gustav and his clip, and on another up to seven" {
  set_time_limit(3m)
  tab = open_lot(width: 1280, height: 800)
  tab.click("Name and color")
  tab.type("Name", "Gustav")
  tab.click("Done")
  for key in ["c", "x"] { tab.press(key) }
  tab.set_frame_rate(2)
  box = tab.bounding_box(remove)
  x = each(box.width / 2.0, 1.0, box.width - 1.0)
  tab.point_at(remove, x, box.height / 2.0)
  click_in_place(tab, 5)
  expect tab.texts(role(:tab)) == ["Gustav"] and saved_rig(tab, 0).clips == [:waist]
  expect tab.count("Undo") == 4
  tab.point_at(add, x, box.height / 2.0)
  click_in_place(tab, 7)
  expect tab.count(role(:tab)) == 7 and tab.count(role(:dialog)) == 0
}

test "on a phone, taps on one spot fill the row, and on another leave Gus and his clip" {
  set_time_limit(3m)
  tab = open_lot(width: 390, height: 800, is_touched: true)
  for button in ["Clip", "Put on"] { tab.tap(button) }
  for (button, times, size) in [(add, 4, 7), (remove, 6, 1)] {
    spot = middle_of(tab, button)
    for _ in 0..times {
      tap_at(tab, spot)
      wait(500ms)
    }

    expect tab.count(role(:tab)) == size
  }

  expect tab.texts(role(:tab)) == ["Gus"] and saved_rig(tab, 0).clips == [:waist]
}

// These are on both sides of each width at which the layout changes.
const widths = [320, 380, 381, 390, 720, 721, 900, 1099, 1100, 1280]

// This is every button but the tabs, and those that only some tools have.
const lasting_buttons = ":is(.toolbar, .deck) button:not([role=tab], #rig-switch, .moves *)"

test "at any width, no button moves when the row changes, or when any button is pressed" {
  set_time_limit(3m)
  tab = open_lot(width: each(widths), height: 900, is_touched: each(false, true))
  tab.set_frame_rate(2)
  places = tab.bounding_boxes(css(lasting_buttons))
  for size in 1..=7 {
    var lineup = Lineup(size)
    if size % 2 == 0 {
      lineup.change(0, (edit member) => member.name = "W".repeat(12))
    }

    save_row(tab, lineup)
    expect tab.bounding_boxes(css(lasting_buttons)) == places
  }

  for key in "c x r x b w w e n a p u h".split(' ') {
    tab.press(key)
    expect tab.bounding_boxes(css(lasting_buttons)) == places
  }
}

test "in any window, the notices of six removals cover none of the buttons beside the tabs" {
  set_time_limit(3m)
  (width, height) = each(
    (320, 568),
    (375, 667),
    (390, 800),
    (667, 375),
    (667, 521),
    (721, 521),
    (844, 310),
    (900, 560),
  )
  tab = open_lot(width: width, height: height, is_touched: true)
  save_row(tab, Lineup(7))
  for _ in 0..6 { tab.press_in(remove, "enter") }
  tab.focus("Set free")
  wait(500ms)
  expect tab.count("Undo") == 6
  notices = tab.bounding_box(css(".toasts"))
  expect not tab.bounding_boxes(css(".lineup > .ghost")).any(box => box.overlaps(notices))
}

// The middle of the part that two boxes share, unless that's a sliver or a rounded corner.
fn shared_spot(a: BoundingBox, b: BoundingBox) -> Vector? {
  (left, right) = (max(a.x, b.x), min(a.x + a.width, b.x + b.width))
  (top, bottom) = (max(a.y, b.y), min(a.y + a.height, b.y + b.height))
  if right - left < 20.0 or bottom - top < 4.0 { return none }
  Vector { x: (left + right) / 2.0, y: (top + bottom) / 2.0 }
}

test "a second tap on the button that closes a dialog presses nothing that was behind it" {
  set_time_limit(3m)
  (opener, closer) = each(("Name and color", "Done"), ("How to play", "Back to the lot"))
  tab = open_lot(width: 390, height: 800, is_touched: true)
  tab.set_frame_rate(2)
  for key in ["p", "c", "x"] { tab.press(key) }
  before = tab.screen()
  var tries = 0
  for height in [800, 840, 880] {
    tab.resize(390, height)
    behind = tab.bounding_boxes(css("button"))
    tab.press_in(opener, "enter")
    wait(500ms)
    front = tab.bounding_box(closer)
    tab.press("escape")
    for spot in behind.filter_map(box => shared_spot(box, front)) {
      // The opener can be behind the last spot, so the finger goes elsewhere first.
      for target in [css(".tally"), opener] { tab.tap(target) }
      for _ in 0..3 {
        wait(500ms)
        tap_at(tab, spot)
      }

      expect tab.screen() == before
      tries += 1
    }
  }

  expect tries > 0
}

test "a button that was behind a dialog takes a key at once, and a click once the mouse has moved" {
  set_time_limit(120s)
  tab = open_lot(width: 390, height: 800, is_touched: true)
  for button in [add, "Name and color"] { tab.click(button) }
  wait(500ms)
  done = tab.bounding_box("Done")
  spot = shared_spot(done, tab.bounding_box(remove)) else panic("it isn't behind Done")
  tab.point_at("Done", spot.x - done.x, spot.y - done.y)
  click_in_place(tab, 2)
  expect tab.count(role(:dialog)) == 0 and tab.count(role(:tab)) == 4
  if each(true, false) {
    tab.press_in(remove, "enter")
  } else {
    for x in [spot.x - 5.0, spot.x] { tab.point_at(css("html"), x, spot.y) }
    click_in_place(tab, 1)
  }

  expect tab.count(role(:tab)) == 3
}
