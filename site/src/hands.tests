import test_tabs { BrowserTab, css, role, wait }
import ./helpers {
  activity, chosen, color_at, gauge, is_gus_up, is_red, open_lot, open_row, pixel, point_at,
  pressed, readings, saved_rig, tally, touch,
}
import ./rules/rig { Rig }

with test_tabs

// At full fan, Gus stands nearly still.
fn stand_gus_up(tab: BrowserTab) {
  tab.type("Fan", "100")
  wait(3s)
}

test "holding a dancer pinches it until it's let go, and leaves the vent under the finger shut" {
  set_time_limit(120s)
  tab = open_lot()
  stand_gus_up(tab)
  expect is_gus_up(tab)
  point_at(tab, 0, 0.0, -70.0)
  tab.pointer_down()
  wait(3s)
  expect not is_gus_up(tab)
  tab.pointer_up()
  wait(2s)
  expect is_gus_up(tab) and pressed(tab) == ["Right"]
}

test "a pinch ends if the touch is interrupted, or the tab is hidden" {
  set_time_limit(120s)
  tab = open_lot()
  stand_gus_up(tab)
  touch(tab, 0, 0.0, -110.0)
  wait(2s)
  expect not is_gus_up(tab)
  if each(true, false) {
    tab.cancel_touch()
  } else {
    tab.hide()
    tab.show()
  }

  wait(2s)
  expect is_gus_up(tab)
}

test "two fingers hold two dancers, and lifting one doesn't free the other" {
  set_time_limit(120s)
  tab = open_lot()
  stand_gus_up(tab)
  touch(tab, 0, 0.0, -110.0)
  touch(tab, 2, 0.0, -30.0, finger: 2)
  expect chosen(tab) == "Otis"
  wait(1s)
  tab.finger_up(finger: 2)
  wait(2s)
  expect not is_gus_up(tab)
}

test "a tap on a vent opens it, and another shuts it" {
  tab = open_lot()
  stand_gus_up(tab)
  for expected in [["Knee", "Right"].join(" "), "Right"] {
    point_at(tab, 0, 0.0, -70.0)
    tab.pointer_down()
    tab.pointer_up()
    expect pressed(tab).join(" ") == expected
  }
}

test "dragging a fan turns it up and down, as far as it goes" {
  tab = open_lot()
  hub = pixel(tab, 1, 0.0, 34.0)
  point_at(tab, 1, 0.0, 34.0)
  tab.pointer_down()
  for (rise, reading) in [(30.0, "90%"), (200.0, "100%"), (-60.0, "30%"), (-130.0, "Off")] {
    tab.point_at(css("canvas"), hub.x, hub.y - rise)
    expect readings(tab)[0] == reading
  }

  tab.pointer_up()
  tab.click(role(:tab, "Gus"))
  expect readings(tab)[0] == "60%"
}

test "a click on a name plate turns that dancer round, and a right click doesn't" {
  tab = open_lot()
  point_at(tab, 1, 0.0, 102.0)
  tab.pointer_down()
  tab.pointer_up()
  expect chosen(tab) == "Rita" and pressed(tab) == ["Right"]
  tab.right_click(css("canvas"))
  expect pressed(tab) == ["Right"]
}

test "a dancer can be removed while a finger is on its fan" {
  tab = open_lot()
  touch(tab, 4, 0.0, 34.0)
  tab.press_in("Remove the last dancer", "enter")
  tab.finger_move(css("canvas"), 700.0, 100.0)
  tab.finger_up()
  expect chosen(tab) == "Mabel" and readings(tab)[0] == "75%"
}

test "a dancer is pulled along by a drag" {
  tab = open_lot()
  stand_gus_up(tab)
  expect not is_red(color_at(tab, 0, -90.0, -45.0))
  point_at(tab, 0, 0.0, -168.0)
  tab.pointer_down()
  point_at(tab, 0, -200.0, -100.0)
  wait(1s)
  expect is_red(color_at(tab, 0, -90.0, -45.0))
}

// Gus and Rita face each other, so he answers her answer.
test "Rita answers Gus's left arm once, and not his hello as well, until both his arms are down" {
  set_time_limit(3m)
  tab = open_row([100, 100])
  expect tally(tab) == "0 waves returned, 0 by mistake"
  point_at(tab, 0, -85.0, -300.0, seats: 2)
  tab.pointer_down()
  point_at(tab, 0, -40.0, -450.0, seats: 2)
  wait(4s)
  expect tab.texts(css(".headline")) == ["Rita waved back at Gus, but that was your doing."]
  expect tally(tab) == "2 waves returned, 1 by mistake"
  expect activity(tab) == "Pinched"

  // The hello ends her rest, so it's only her memory of the wave that stops her.
  tab.press("w")
  wait(3s)
  expect tally(tab) == "2 waves returned, 1 by mistake"
  tab.pointer_up()
  wait(2s)
  tab.press("w")
  wait(1500ms)
  expect tally(tab) == "3 waves returned, 1 by mistake"
}

test "a pinch and a fan's switch reach each of seven dancers" {
  set_time_limit(3m)
  tab = open_lot()
  for _ in 0..2 { tab.click("Add a dancer") }
  wait(1s)
  for seat, name in ["Gus", "Rita", "Otis", "Mabel", "Dot", "Lou", "Vern"] {
    point_at(tab, seat, 0.0, -28.0, seats: 7)
    tab.pointer_down()
    wait(700ms)
    expect chosen(tab) == name
    expect activity(tab) == "Pinched"
    tab.pointer_up()
    tab.type("Fan", "0")
    wait(400ms)
    expect activity(tab) == "Asleep"
  }
}

fn tap(tab: BrowserTab, seat: Int, x: F64, y: F64) {
  point_at(tab, seat, x, y)
  tab.pointer_down()
  tab.pointer_up()
}

test "a clip outlasts a hand and the belt on its joint, and a tap with Clip takes it off" {
  set_time_limit(120s)
  tab = open_lot()
  stand_gus_up(tab)
  expect tab.texts(css(".tools [aria-pressed=true]")) == ["Hand"]
  tab.click("Clip")
  tap(tab, 0, 0.0, -112.0)
  tab.press("b")
  wait(1s)
  tab.click("Hand")
  point_at(tab, 0, 0.0, -112.0)
  tab.pointer_down()
  wait(1s)
  tab.pointer_up()
  tab.press("b")
  wait(2s)
  expect saved_rig(tab, 0).clips == [:waist] and not is_gus_up(tab)
  expect gauge(tab)[..2] == ["Pinched", "0 L/s"]
  tab.click("Clip")
  tap(tab, 0, 0.0, -112.0)
  wait(2s)
  expect saved_rig(tab, 0) == Rig {} and is_gus_up(tab) and pressed(tab) == ["Right"]
}

test "fans and name plates work with every tool, but only Hand taps vents" {
  tab = open_lot()
  stand_gus_up(tab)
  tool = each("Hand", "Clip", "String")
  tab.click(tool)
  tap(tab, 0, 0.0, -70.0)
  tap(tab, 0, 0.0, 102.0)
  point_at(tab, 0, 0.0, 34.0)
  tab.pointer_down()
  hub = pixel(tab, 0, 0.0, 34.0)
  tab.point_at(css("canvas"), hub.x, hub.y + 30.0)
  tab.pointer_up()
  expect pressed(tab).join(" ") == (if tool == "Hand" { "Knee Left" } else { "Left" })
  expect readings(tab)[0] == "80%"
  expect saved_rig(tab, 0).clips.size == (if tool == "Clip" { 1 } else { 0 })
  expect saved_rig(tab, 0).strings == [none; 3]
}

fn is_tied_near(tab: BrowserTab, seat: Int, end: rig.End, x: Int, y: Int) -> Bool {
  saved_rig(tab, seat).string(end) is some(spot)
    and (spot.x - x).abs() <= 2
    and (spot.y - y).abs() <= 2
}

fn drag(tab: BrowserTab, from: (F64, F64), to: (F64, F64)) {
  point_at(tab, 0, from.0, from.1)
  tab.pointer_down()
  point_at(tab, 0, to.0, to.1)
  tab.pointer_up()
}

test "a drag with String ties the head where it's let go, another moves it, and a tap cuts it" {
  set_time_limit(120s)
  tab = open_lot()
  stand_gus_up(tab)
  tab.click("String")
  drag(tab, (0.0, -364.0), (70.0, -70.0))
  wait(2s)
  expect is_tied_near(tab, 0, :head, 70, -70) and activity(tab) == "Kinked"
  drag(tab, (70.0, -70.0), (-100.0, 120.0))
  wait(1s)
  expect is_tied_near(tab, 0, :head, -100, 62)
  expect saved_rig(tab, 0).strings.count(spot => spot is not none) == 1

  // This is the peg.
  tap(tab, 0, -157.0, 55.0)
  wait(3s)
  expect saved_rig(tab, 0) == Rig {} and is_gus_up(tab) and activity(tab) != "Kinked"
}

test "an interrupted drag ties nothing, and leaves a string where it was" {
  set_time_limit(120s)
  tab = open_lot()
  stand_gus_up(tab)
  tab.click("String")
  if each(false, true) { drag(tab, (0.0, -364.0), (0.0, -420.0)) }
  before = saved_rig(tab, 0)
  touch(tab, 0, 0.0, -364.0)
  knee = pixel(tab, 0, 70.0, -70.0)
  tab.finger_move(css("canvas"), knee.x, knee.y)
  wait(2s)
  expect activity(tab) == "Kinked"
  if each(true, false) {
    tab.cancel_touch()
  } else {
    tab.hide()
    tab.show()
    tab.finger_up()
  }

  wait(3s)
  expect saved_rig(tab, 0) == before and is_gus_up(tab) and activity(tab) != "Kinked"
}

test "two fingers tie two dancers at once, and a newcomer doesn't get a string that was on its way" {
  set_time_limit(120s)
  tab = open_lot()
  stand_gus_up(tab)
  tab.click("String")
  for finger, seat in [0, 4] {
    touch(tab, seat, 0.0, -28.0, finger: finger + 1)
    to = pixel(tab, seat, 100.0, -200.0)
    tab.finger_move(css("canvas"), to.x, to.y, finger: finger + 1)
  }

  is_replaced = each(false, true)
  if is_replaced {
    for button in ["Remove the last dancer", "Add a dancer"] { tab.press_in(button, "enter") }
  }

  for finger in [1, 2] { tab.finger_up(finger: finger) }
  expect rig.End.all.any(end => is_tied_near(tab, 0, end, 100, -200))
  expect rig.End.all.any(end => is_tied_near(tab, 4, end, 100, -200)) == not is_replaced
  expect not is_replaced or saved_rig(tab, 4) == Rig {}
}

test "Rita answers a wrist that's tied up once, and not a hello, until it's cut and tied again" {
  set_time_limit(3m)
  tab = open_row([100, 100])
  tab.click("String")

  // Gus answers her answer, which is no mistake.
  for expected in ["2 waves returned, 1 by mistake", "4 waves returned, 2 by mistake"] {
    point_at(tab, 0, 70.0, -250.0, seats: 2)
    tab.pointer_down()
    point_at(tab, 0, 60.0, -355.0, seats: 2)
    tab.pointer_up()
    wait(4s)
    expect is_tied_near(tab, 0, :right_wrist, 60, -355) and tally(tab) == expected
    expect tab.texts(css(".headline")) == ["Rita waved back at Gus, but that was your doing."]
    tab.click("Wave hello")
    wait(3s)
    expect tally(tab) == expected

    // This is the balloon.
    point_at(tab, 0, 104.0, -423.0, seats: 2)
    tab.pointer_down()
    tab.pointer_up()
    expect saved_rig(tab, 0) == Rig {}
    wait(1s)
  }
}

test "a click on the sky does nothing, and one on a fan ends a pause and chooses, but doesn't turn it" {
  tab = open_lot()
  tab.click("Pause")
  tap(tab, 3, 115.0, -550.0)
  expect tab.is_visible("Resume") and chosen(tab) == "Gus"
  tap(tab, 2, 0.0, 34.0)
  expect not tab.is_visible("Resume") and chosen(tab) == "Otis" and readings(tab)[0] == "55%"
}

fn canvas_style(tab: BrowserTab) -> Text? { tab.attribute(css("canvas"), "style") }

test "the cursor shows what Hand would do to a fan, a name plate or an ankle" {
  tab = open_lot()
  wait(1s)
  for (y, shape) in [(34.0, "ns-resize"), (102.0, "pointer"), (-28.0, "grab")] {
    point_at(tab, 2, 0.0, y)
    expect canvas_style(tab) == "cursor: {shape};"
  }

  tab.pointer_down()
  expect canvas_style(tab) == "cursor: grabbing;"
  tab.pointer_up()
  point_at(tab, 3, 115.0, -550.0)
  expect canvas_style(tab) == "cursor: default;"
}
