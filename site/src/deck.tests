import test_tabs { BrowserTab, css, role, wait }
import ./cast { Lineup }
import ./helpers {
  chosen, color_at, expect_apart, fill_row, is_red, open_lot, pressed, readings, save_row,
  tab_in_view, touch,
}

with test_tabs

test "each dancer keeps its own settings" {
  tab = open_lot()
  tab.type("Fan", "0")
  tab.type("Belt", "100")
  tab.click("Belly")
  expect readings(tab) == ["Off", "Pinched shut"] and tab.is_disabled("Wave hello")
  tab.click(role(:tab, "Rita"))
  expect readings(tab) == ["70%", "Off"]
  expect pressed(tab) == ["Left"]
  tab.click(role(:tab, "Gus"))
  expect pressed(tab) == ["Belly", "Right"]
}

test "dancers can be added up to seven, and removed down to one, even the chosen one" {
  tab = open_lot()
  for _ in 0..2 { tab.click("Add a dancer") }
  expect tab.texts(role(:tab)) == ["Gus", "Rita", "Otis", "Mabel", "Dot", "Lou", "Vern"]
  expect tab.is_disabled("Add a dancer") and chosen(tab) == "Vern"
  tab.click("Wave hello")
  for _ in 0..6 { tab.click("Remove the last dancer") }
  expect tab.is_disabled("Remove the last dancer") and chosen(tab) == "Gus"
  wait(2s)
  collar = color_at(tab, 0, 0.0, -3.0, seats: 1)
  expect (collar.r, collar.g, collar.b) == (181, 36, 31)
}

test "a dancer falls when its fan is switched off" {
  tab = open_lot()
  tab.type("Fan", "100")
  wait(3s)
  expect is_red(color_at(tab, 0, 0.0, -50.0))
  tab.type("Fan", "0")
  wait(4s)
  expect not is_red(color_at(tab, 0, 0.0, -50.0))
}

test "the dial on the fan fills past its top at more than half power" {
  tab = open_lot()
  for (fan, is_filled) in [("40", false), ("60", true)] {
    tab.type("Fan", fan)
    wait(300ms)
    expect is_red(color_at(tab, 0, 0.0, 8.0)) == is_filled
  }
}

// An arrow has corners at its tail, and none at its nose.
test "the name plate points the way that the dancer faces" {
  tab = open_lot()
  for (facing, tail) in [("Left", 46.0), ("Right", -46.0)] {
    tab.click(facing)
    wait(300ms)
    expect color_at(tab, 0, tail, 92.0).g > 240 and color_at(tab, 0, -tail * 1.15, 89.0).g < 200
  }
}

test "on a phone, a newcomer's tab comes into view, and so does the next dancer's" {
  tab = open_lot(width: 390, height: 800)
  fill_row(tab)
  expect tab_in_view(tab) == "Vern"
  tab.press("n")
  expect tab_in_view(tab) == "Gus"
}

type Choice = next_key | end_key | finger | finger_again | undo | long_name | narrower

fn tap_fan(tab: BrowserTab, seat: Int) {
  touch(tab, seat, 0.0, 34.0, seats: 7)
  tab.finger_up()
}

test "however a dancer is chosen, and whatever then moves its tab, that's in view" {
  set_time_limit(3m)
  tab = open_lot(width: 390, height: 800)
  fill_row(tab)
  wait(1s)
  expected = match each(Choice.all) {
    :next_key => {
      for _ in 0..5 { tab.press("n") }
      "Dot"
    }
    :end_key => {
      for key in ["home", "end"] { tab.press_in(css("[aria-selected=true]"), key) }
      "Vern"
    }
    :finger => {
      tap_fan(tab, 1)
      "Rita"
    }
    :finger_again => {
      tab.scroll_by(css("[role=tablist]"), -600.0, 0.0)
      tap_fan(tab, 6)
      "Vern"
    }
    :undo => {
      tab.click("Start over")
      expect tab_in_view(tab) == "Otis"
      tab.click("Undo")
      "Otis"
    }
    :long_name => {
      tab.click("Name and color")
      tab.type("Name", "Bartholomew")
      tab.click("Done")
      "Bartholomew"
    }
    :narrower => {
      tab.resize(320, 800)
      "Vern"
    }
  }

  expect tab_in_view(tab) == expected
}

test "choosing a dancer doesn't scroll the lot away from under a finger" {
  tab = open_lot(width: 390, height: 800)
  fill_row(tab)
  tab.resize(390, 400)
  wait(1s)
  tab.scroll_by(css("main"), 0.0, -1000.0)
  tap_fan(tab, 0)
  expect tab_in_view(tab) == "Gus" and tab.bounding_box(css("canvas")).y == 0.0
}

test "the controls leave the lot this much room, with any tool and with seven dancers" {
  set_time_limit(120s)
  (width, is_touched, least_height) =
    each((1280, false, 654.0), (1280, true, 623.7), (390, false, 489.2), (390, true, 448.0))
  tab = open_lot(width: width, height: 800, is_touched: is_touched)
  if each(false, true) {
    save_row(tab, Lineup(7))
    expect tab.count(role(:tab)) == 7
  }

  lot = tab.bounding_box(css("canvas"))
  expect lot.width == F64(width) and lot.height >= least_height
  for tool in ["Clip", "String"] {
    tab.click(tool)
    expect tab.bounding_box(css("canvas")) == lot and not tab.overflows_horizontally(css("html"))
    expect_apart(tab.bounding_boxes(css(".knobs :is(button, input, select)")))
  }
}

test "at any width, the list of places can be read, and no control covers another" {
  set_time_limit(120s)
  tab = open_lot()
  for key in ["p", "r"] { tab.press(key) }
  for width in [320, 360, 381, 390, 720, 721, 1099, 1100] {
    tab.resize(width, 800)
    expect tab.bounding_box("Place").width >= 100.0 and not tab.overflows_horizontally(css("html"))
    expect_apart(tab.bounding_boxes(css(".knobs :is(button, input, select)")))
  }
}
