import test_tabs { BrowserTab, TestColor, role, wait }
import ./helpers { color_at, open_lot, rig_status, saved_rig }
import ./rules/rig { End, Rig, Spot }

with test_tabs

test "the controls put a clip on every place of the chosen dancer, and take each off again" {
  set_time_limit(120s)
  tab = open_lot()
  tab.click(role(:tab, "Rita"))
  tab.click("Clip")
  for place in Place.all {
    tab.type("Place", place.label)
    expect rig_status(tab) == "Rita's {place.label.lower_ascii()} has nothing on it."
    tab.click("Put on")
    expect rig_status(tab) == "Rita's {place.label.lower_ascii()} has a clip."
  }

  expect saved_rig(tab, 1).clips == Place.all and saved_rig(tab, 0) == Rig {}
  tab.click("Hand")
  expect rig_status(tab) == "Rita has 19 clips."
  tab.click("Clip")
  for place in Place.all {
    tab.type("Place", "{place.label}: clip")
    tab.click("Take off")
  }

  expect saved_rig(tab, 1) == Rig {}
}

test "the controls tie a string where its end is, move it four ways, and cut it" {
  set_time_limit(120s)
  tab = open_lot()
  tab.type("Fan", "100")
  wait(3s)
  tab.click("String")
  (end, x, y) = each((End.head, 0, -360), (:left_wrist, -70, -270), (:right_wrist, 70, -270))
  tab.type("Place", end.place.label)
  expect tab.is_disabled("Move the string up")
  tab.click("Tie")
  start = saved_rig(tab, 0).string(end) else panic("it wasn't tied")
  expect (start.x - x).abs() < 60 and (start.y - y).abs() < 80
  for (way, across, down) in [
    ("down", 0, 20), ("down", 0, 40), ("left", -20, 40), ("up", -20, 20), ("right", 0, 20),
  ] {
    tab.click("Move the string {way}")
    expect saved_rig(tab, 0).string(end) == Spot { x: start.x + across, y: start.y + down }
  }

  expect rig_status(tab).ends_with("of the fan and {-start.y - 20} cm above it.")
  tab.click("Cut")
  expect saved_rig(tab, 0) == Rig {}
}

// Whether the mark's ring is round this seat's ankle, which hardly moves.
fn is_ankle_marked(tab: BrowserTab, seat: Int) -> Bool {
  wait(300ms)
  any x in 20..40 {
    color_at(tab, seat, F64(x), -28.0) == TestColor { r: 0, g: 240, b: 255, a: 255 }
  }
}

test "the picture marks the place that's being worked on, and nothing with Hand" {
  set_time_limit(120s)
  tab = open_lot()
  for _ in 0..5 {
    tab.type("Fan", "100")
    tab.press("n")
  }

  wait(2s)
  tab.click("Clip")
  expect not is_ankle_marked(tab, 0)
  tab.type("Place", "Ankle")
  expect is_ankle_marked(tab, 0) and not is_ankle_marked(tab, 1)
  tab.click(role(:tab, "Rita"))
  expect is_ankle_marked(tab, 1) and not is_ankle_marked(tab, 0)
  tab.click("Hand")
  expect not is_ankle_marked(tab, 1)
}
