import test_tabs { TestColor, becomes_true, css, wait }
import ./helpers { color_at, open_lot }

with test_tabs

test "the middle dancer's tube comes out of its fan" {
  tab = open_lot()
  wait(500ms)
  expect tab.is_visible("The Waving Tube People")
  expect color_at(tab, 2, 0.0, -3.0) == TestColor { r: 26, g: 79, b: 180, a: 255 }
}

test "it's night on the lot when the device is in dark mode" {
  tab = open_lot()
  wait(300ms)
  expect tab.color_at(css("canvas"), 5.0, 5.0).b > 200
  tab.set_dark_mode(true)
  wait(300ms)
  expect tab.color_at(css("canvas"), 5.0, 5.0).b < 80
}

test "the dancers start misunderstanding each other with no help" {
  tab = open_lot()
  expect tab.texts(css(".tally")) == ["0 waves returned, 0 by mistake"]
  expect becomes_true(15s, () => tab.has_text(css(".headline"), "who was only flailing."))
  expect not tab.has_text(css(".tally"), ", 0 by mistake")
}
