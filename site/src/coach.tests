import test_tabs { BrowserTab, becomes_true, css, role, wait }
import ./helpers { color_at, open_lot, pressed, readings, saved_rig }
import ./rules/rig { Rig }

with test_tabs

test "the hint moves on as tricks are done, in any order, and remembers after a reload" {
  tab = open_lot()
  expect tab.texts(css(".hint")) == ["1/8 Press and hold a dancer to pinch it."]
  tab.click("Knee")
  wait(300ms)
  expect tab.texts(css(".hint")) == ["A vent lets pressure out, so the tube folds sooner."]
  wait(4s)
  expect tab.texts(css(".hint")) == ["2/8 Press and hold a dancer to pinch it."]
  tab.press("b")
  wait(300ms)
  expect tab.has_text(css(".hint"), "No air gets past a full pinch.")
  tab.reload()
  wait(300ms)
  expect tab.texts(css(".hint")) == ["3/8 Drag a dancer's head down until it kinks."]
}

test "the hint says to take a wrist, since an arm that's lifted by the elbow droops" {
  tab = open_lot()
  tab.store(:local, "tricks", `["pinch","bend","vent","gale"]`)
  expect tab.texts(css(".hint")) == ["5/8 Hold up a wrist in front of a neighbor."]
}

test "the hint goes when the last trick is done" {
  tab = open_lot()
  tab.store(:local, "tricks", `["pinch","bend","vent","prank","trap","tie","relay"]`)
  expect tab.texts(css(".hint")) == ["8/8 Drag a fan upward, all the way."]
  tab.type("Fan", "100")
  wait(5s)
  expect tab.count(css(".hint")) == 0
}

test "the last hint waits for the person to wave from the front" {
  set_time_limit(3m)
  tab = open_lot()
  tab.store(:local, "tricks", `["pinch","bend","vent","gale","prank","trap","tie"]`)
  for _ in 0..5 {
    tab.click("Left")
    tab.press("n")
  }

  wait(20s)
  expect tab.texts(css(".hint")) == ["8/8 Turn everyone one way, then wave from the front."]

  // A hello stops short if someone down the row is busy with a flail, so it can take a few tries.
  expect any _ in 0..5 {
    tab.press("w")
    becomes_true(5s, () => tab.has_text(css(".hint"), "The hello reached the end of the line."))
  }
}

// This is just what the page saved before it had clips or strings.
const old_row: Text = `{"members":[`
  + `{"name":"Wanda","color":"purple","settings":{"fan":35,"belt":20,"open_vents":["chest"],"facing":"left"}},`
  + `{"name":"Rita","color":"yellow","settings":{"fan":70,"belt":0,"open_vents":[],"facing":"left"}}]}`

test "a row from before clips opens as it was, with its six hints done and the two clips next" {
  tab = open_lot()
  tab.store(:local, "lineup", old_row)
  tab.store(:local, "tricks", `["pinch","bend","vent","gale","prank","relay"]`)
  tab.reload()
  wait(300ms)
  expect tab.texts(role(:tab)) == ["Wanda", "Rita"]
  expect readings(tab) == ["35%", "20% tight"]
  expect pressed(tab) == ["Chest", "Left"]
  collar = color_at(tab, 0, 0.0, -3.0, seats: 2)
  expect (collar.r, collar.g, collar.b) == (97, 48, 181)
  expect tab.is_visible("Wanda has no clips or strings.") and saved_rig(tab, 1) == Rig {}
  expect tab.texts(css(".hint")) == ["7/8 Trap air between two clips, the higher one first."]
}

fn press_all(tab: BrowserTab, keys: Str) {
  for key in keys.split(' ') { tab.press(key) }
}

// This is long enough for a neighbor to finish a wave, and its rest.
fn is_done_soon(tab: BrowserTab, trick: Str) -> Bool {
  becomes_true(9s, () => (tab.stored(:local, "tricks") else "").contains("\"{trick}\""))
}

test "a first visit finishes all eight hints from the keyboard alone" {
  set_time_limit(3m)
  tab = open_lot()
  press_all(tab, "f f f f 1")
  expect is_done_soon(tab, "gale") and is_done_soon(tab, "vent")
  tab.press("1")
  wait(3s)
  press_all(tab, "c k k k x")
  expect is_done_soon(tab, "pinch")
  press_all(tab, "j j j x")
  expect is_done_soon(tab, "trap")
  tab.press("u")
  wait(3s)
  press_all(tab, "r x right right right" + " down".repeat(12))
  expect is_done_soon(tab, "bend")
  tab.press("x")
  wait(3s)
  press_all(tab, "j x" + " up".repeat(10))
  expect is_done_soon(tab, "prank") and is_done_soon(tab, "tie")

  // Gus and Mabel turn left, as the others are.
  press_all(tab, "x t n n n t n n")
  wait(3s)
  expect any _ in 0..5 {
    tab.press("w")
    is_done_soon(tab, "relay")
  }

  expect becomes_true(30s, () => tab.count(css(".hint")) == 0)
}
