import test_tabs { BrowserTab, css, role, wait }
import ./helpers { color_at, is_red, open_lot, pixel }

with test_tabs

fn point_at(tab: BrowserTab, seat: Int, x: F64, y: F64, seats: Int = 5) {
  at = pixel(tab, seat, x, y, seats: seats)
  tab.point_at(css("canvas"), at.x, at.y)
}

fn touch(tab: BrowserTab, seat: Int, x: F64, y: F64, finger: Int = 1) {
  at = pixel(tab, seat, x, y)
  tab.finger_down(css("canvas"), at.x, at.y, finger: finger)
}

// At full fan, Gus stands nearly still.
fn with_gus_standing() -> BrowserTab {
  tab = open_lot()
  tab.type("Fan", "100")
  wait(3s)
  tab
}

fn is_gus_up(tab: BrowserTab) -> Bool {
  any step in -4..=4 { is_red(color_at(tab, 0, F64(step) * 20.0, -250.0)) }
}

fn pressed(tab: BrowserTab) -> List<Text> { tab.texts(css(".knob [aria-pressed=true]")) }

test "holding a dancer pinches it until it's let go, and leaves the vent under the finger shut" {
  set_time_limit(120s)
  tab = with_gus_standing()
  expect is_gus_up(tab)
  point_at(tab, 0, 0.0, -70.0)
  tab.pointer_down()
  wait(3s)
  expect not is_gus_up(tab)
  tab.pointer_up()
  wait(2s)
  expect is_gus_up(tab) and pressed(tab) == ["Right"]
}

test "a pinch ends if the touch is interrupted, or the tab is hidden" {
  set_time_limit(120s)
  tab = with_gus_standing()
  touch(tab, 0, 0.0, -110.0)
  wait(2s)
  expect not is_gus_up(tab)
  if each(true, false) {
    tab.cancel_touch()
  } else {
    tab.hide()
    tab.show()
  }

  wait(2s)
  expect is_gus_up(tab)
}

test "two fingers hold two dancers, and lifting one doesn't free the other" {
  set_time_limit(120s)
  tab = with_gus_standing()
  touch(tab, 0, 0.0, -110.0)
  touch(tab, 2, 0.0, -30.0, finger: 2)
  expect tab.texts(css("[aria-selected=true]")) == ["Otis"]
  wait(1s)
  tab.finger_up(finger: 2)
  wait(2s)
  expect not is_gus_up(tab)
}

test "a tap on a vent opens it, and another shuts it" {
  tab = with_gus_standing()
  for expected in [["Knee", "Right"].join(" "), "Right"] {
    point_at(tab, 0, 0.0, -70.0)
    tab.pointer_down()
    tab.pointer_up()
    expect pressed(tab).join(" ") == expected
  }
}

test "dragging a fan turns it up and down, as far as it goes" {
  tab = open_lot()
  hub = pixel(tab, 1, 0.0, 34.0)
  point_at(tab, 1, 0.0, 34.0)
  tab.pointer_down()
  for (rise, reading) in [(30.0, "90%"), (200.0, "100%"), (-60.0, "30%"), (-130.0, "Off")] {
    tab.point_at(css("canvas"), hub.x, hub.y - rise)
    expect tab.texts(css(".reading"))[0] == reading
  }

  tab.pointer_up()
  tab.click(role(:tab, "Gus"))
  expect tab.texts(css(".reading"))[0] == "60%"
}

test "a click on a name plate turns that dancer round, and a right click doesn't" {
  tab = open_lot()
  point_at(tab, 1, 0.0, 102.0)
  tab.pointer_down()
  tab.pointer_up()
  expect tab.texts(css("[aria-selected=true]")) == ["Rita"] and pressed(tab) == ["Right"]
  tab.right_click(css("canvas"))
  expect pressed(tab) == ["Right"]
}

test "a dancer can be removed while a finger is on its fan" {
  tab = open_lot()
  touch(tab, 4, 0.0, 34.0)
  tab.press_in("Remove the last dancer", "enter")
  tab.finger_move(css("canvas"), 700.0, 100.0)
  tab.finger_up()
  expect tab.texts(css("[aria-selected=true]")) == ["Mabel"]
    and tab.texts(css(".reading"))[0] == "75%"
}

test "a dancer is pulled along by a drag" {
  tab = with_gus_standing()
  expect not is_red(color_at(tab, 0, -90.0, -45.0))
  point_at(tab, 0, 0.0, -168.0)
  tab.pointer_down()
  point_at(tab, 0, -200.0, -100.0)
  wait(1s)
  expect is_red(color_at(tab, 0, -90.0, -45.0))
}

fn tally(tab: BrowserTab) -> Text { tab.texts(css(".tally"))[0] }
fn activity(tab: BrowserTab) -> Text { tab.texts(css(".gauge dd"))[0] }

// Gus and Rita face each other, so he answers her answer.
test "Rita answers Gus's left arm once, and not his hello as well, until both his arms are down" {
  set_time_limit(3m)
  tab = open_lot()
  tab.press("p")
  for _ in 0..3 { tab.click("Remove the last dancer") }
  for name in ["Rita", "Gus"] {
    tab.click(role(:tab, name))
    tab.type("Fan", "100")
  }

  tab.click("Resume")
  wait(2s)
  expect tally(tab) == "0 waves returned, 0 by mistake"
  point_at(tab, 0, -95.0, -230.0, seats: 2)
  tab.pointer_down()
  point_at(tab, 0, -40.0, -450.0, seats: 2)
  wait(4s)
  expect tab.texts(css(".headline")) == ["Rita waved back at Gus, but that was your doing."]
  expect tally(tab) == "2 waves returned, 1 by mistake"
  expect activity(tab) == "Pinched"

  // The hello ends her rest, so it's only her memory of the wave that stops her.
  tab.press("w")
  wait(3s)
  expect tally(tab) == "2 waves returned, 1 by mistake"
  tab.pointer_up()
  wait(2s)
  tab.press("w")
  wait(1500ms)
  expect tally(tab) == "3 waves returned, 1 by mistake"
}

test "a pinch and a fan's switch reach each of seven dancers" {
  set_time_limit(3m)
  tab = open_lot()
  for _ in 0..2 { tab.click("Add a dancer") }
  wait(1s)
  for seat, name in ["Gus", "Rita", "Otis", "Mabel", "Dot", "Lou", "Vern"] {
    point_at(tab, seat, 0.0, -28.0, seats: 7)
    tab.pointer_down()
    wait(700ms)
    expect tab.texts(css("[aria-selected=true]")) == [name]
    expect activity(tab) == "Pinched"
    tab.pointer_up()
    tab.type("Fan", "0")
    wait(400ms)
    expect activity(tab) == "Asleep"
  }
}
