import test_tabs { TestColor, css, open_tab, wait }

with test_tabs

test "the middle dancer's tube comes out of its fan" {
  tab = open_tab("/")
  wait(500ms)
  expect tab.is_visible("The Waving Tube People")
  expect tab.color_at(css("canvas"), 640.0, 650.0) == TestColor { r: 26, g: 79, b: 180, a: 255 }
}

test "it's night on the lot when the device is in dark mode" {
  tab = open_tab("/")
  wait(100ms)
  expect tab.color_at(css("canvas"), 5.0, 5.0).b > 200
  tab.set_dark_mode(true)
  wait(100ms)
  expect tab.color_at(css("canvas"), 5.0, 5.0).b < 80
}
