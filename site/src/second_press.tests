import test_tabs { BrowserTab, css, role, wait }
import ./helpers { middle_of, open_window, saved_rig, tap_at }

with test_tabs

const add = "Add a dancer"
const remove = "Remove the last dancer"

fn click_in_place(tab: BrowserTab, times: Int) {
  for _ in 0..times {
    tab.pointer_down()
    tab.pointer_up()
    wait(1s)
  }
}

test "clicks on one spot take the row down to Gustav and his clip, and on another up to seven" {
  set_time_limit(3m)
  tab = open_window(1280, 800, false)
  tab.click("Name and color")
  tab.type("Name", "Gustav")
  tab.click("Done")
  for key in ["c", "x"] { tab.press(key) }
  tab.set_frame_rate(2)
  box = tab.bounding_box(remove)
  x = each(box.width / 2.0, 1.0, box.width - 1.0)
  tab.point_at(remove, x, box.height / 2.0)
  click_in_place(tab, 5)
  expect tab.texts(role(:tab)) == ["Gustav"] and saved_rig(tab, 0).clips == [:waist]
  expect tab.count("Undo") == 4
  tab.point_at(add, x, box.height / 2.0)
  click_in_place(tab, 7)
  expect tab.count(role(:tab)) == 7 and tab.count(role(:dialog)) == 0
}

test "on a phone, taps on one spot fill the row, and on another leave Gus and his clip" {
  set_time_limit(3m)
  tab = open_window(390, 800, true)
  for button in ["Clip", "Put on"] { tab.tap(button) }
  for (button, times, size) in [(add, 4, 7), (remove, 6, 1)] {
    spot = middle_of(tab, button)
    for _ in 0..times {
      tap_at(tab, spot)
      wait(500ms)
    }

    expect tab.count(role(:tab)) == size
  }

  expect tab.texts(role(:tab)) == ["Gus"] and saved_rig(tab, 0).clips == [:waist]
}
