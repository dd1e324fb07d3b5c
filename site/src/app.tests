import test_tabs { TestColor, becomes_true, css, open_blank_tab, role, wait }
import ./helpers { color_at, open_lot }

with test_tabs

test "the middle dancer's tube comes out of its fan" {
  tab = open_lot()
  wait(500ms)
  expect tab.is_visible("The Waving Tube People")
  expect color_at(tab, 2, 0.0, -3.0) == TestColor { r: 26, g: 79, b: 180, a: 255 }
}

test "it's night on the lot when the device is in dark mode" {
  tab = open_lot()
  wait(300ms)
  expect tab.color_at(css("canvas"), 5.0, 5.0).b > 200
  tab.set_dark_mode(true)
  wait(300ms)
  expect tab.color_at(css("canvas"), 5.0, 5.0).b < 80
}

test "the dancers start misunderstanding each other with no help" {
  tab = open_lot()
  expect tab.texts(css(".tally")) == ["0 waves returned, 0 by mistake"]
  expect becomes_true(15s, () => tab.has_text(css(".headline"), "who was only flailing."))
  expect not tab.has_text(css(".tally"), ", 0 by mistake")
}

test "a phone gets three dancers, and even seven don't push anything off its screen" {
  tab = open_blank_tab()
  tab.resize(360, 700)
  tab.set_frame_rate(10)
  tab.visit("/")
  expect tab.texts(role(:tab)) == ["Gus", "Rita", "Otis"]
  for _ in 0..4 { tab.click("Add a dancer") }
  tab.click("Show the air")
  wait(2s)
  expect not tab.overflows_horizontally(css("html"))
  expect not tab.bounding_box(css("h1")).overlaps(tab.bounding_box(css(".toolbar")))
}
