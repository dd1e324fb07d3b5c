import test_tabs { css, open_tab, wait }

with test_tabs

test "the dancers stand up by themselves" {
  tab = open_tab("/")
  wait(3s)
  expect tab.is_visible("The Waving Tube People")
  expect tab.color_at(css("canvas"), 640.0, 650.0).b > 200
}
