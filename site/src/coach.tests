import test_tabs { becomes_true, css, wait }
import ./helpers { open_lot }

with test_tabs

test "the hint moves on as tricks are done, in any order, and remembers after a reload" {
  tab = open_lot()
  expect tab.texts(css(".hint")) == ["1/6 Press and hold a dancer to pinch it."]
  tab.click("Knee")
  wait(300ms)
  expect tab.texts(css(".hint")) == ["A vent lets pressure out, so the tube folds sooner."]
  wait(4s)
  expect tab.texts(css(".hint")) == ["2/6 Press and hold a dancer to pinch it."]
  tab.press("b")
  wait(300ms)
  expect tab.has_text(css(".hint"), "No air gets past a full pinch.")
  tab.reload()
  wait(300ms)
  expect tab.texts(css(".hint")) == ["3/6 Drag a dancer's head down until it kinks."]
}

test "the hint goes when the last trick is done" {
  tab = open_lot()
  tab.store(:local, "tricks", `["pinch","bend","vent","prank","relay"]`)
  expect tab.texts(css(".hint")) == ["6/6 Drag a fan upward, all the way."]
  tab.type("Fan", "100")
  wait(5s)
  expect tab.count(css(".hint")) == 0
}

test "the last hint waits for the person to wave from the front" {
  set_time_limit(3m)
  tab = open_lot()
  tab.store(:local, "tricks", `["pinch","bend","vent","gale","prank"]`)
  for _ in 0..5 {
    tab.click("Left")
    tab.press("n")
  }

  wait(20s)
  expect tab.texts(css(".hint")) == ["6/6 Turn everyone one way, then wave from the front."]

  // A hello stops short if someone down the row is busy with a flail, so it can take a few tries.
  expect any _ in 0..5 {
    tab.press("w")
    becomes_true(5s, () => tab.has_text(css(".hint"), "The hello reached the end of the line."))
  }
}
