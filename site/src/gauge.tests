import test_tabs { css, role, wait }
import ./helpers { activity, color_at, gauge, open_lot, saved_rig }

with test_tabs

test "the gauge shows that a full pinch stops the air, and follows the chosen dancer" {
  tab = open_lot()
  tab.type("Belt", "100")
  tab.click(role(:tab, "Rita"))
  tab.type("Fan", "0")
  wait(4s)
  expect gauge(tab)[..2] == ["Asleep", "0 L/s"]
  tab.click(role(:tab, "Gus"))
  expect gauge(tab) == ["Pinched", "0 L/s", "360 L", "0 L/s"]
}

// At 60%, the fan fills the first cells to 18,000, which is three fifths of the way from yellow to
// red.
test "the air view colors a cell by its pressure" {
  tab = open_lot()
  tab.type("Belt", "100")
  expect not tab.is_visible(css(".pressure-key"))
  tab.click("Show the air")
  wait(3s)
  expect tab.is_visible(css(".pressure-key"))
  expect any step in -3..=3 {
    color = color_at(tab, 0, F64(step) * 8.0, -17.0)
    (color.r, color.g, color.b) == (255, 138, 58)
  }
}

test "just after the fan stops, air is still going out but none is coming in" {
  tab = open_lot()
  tab.type("Fan", "100")
  wait(2s)
  tab.type("Fan", "0")
  wait(600ms)
  figures = gauge(tab)
  expect figures[1] == "0 L/s" and figures[3] != "0 L/s"
}

test "a clipped dancer reads as pinched even while it waves, and as asleep once its fan is off" {
  set_time_limit(120s)
  tab = open_lot()
  tab.type("Fan", "100")
  wait(3s)
  for key in ["c", "x"] { tab.press(key) }
  wait(1s)
  expect saved_rig(tab, 0).clips == [:waist] and activity(tab) == "Pinched"
  tab.press("w")
  wait(500ms)
  expect activity(tab) == "Pinched"
  tab.type("Fan", "0")
  wait(500ms)
  expect activity(tab) == "Asleep"
}
