import test_tabs { BrowserTab, TestColor, becomes_true, css, role, wait }
import ./cast { Lineup }
import ./helpers {
  activity, color_at, expect_apart, fill_row, has_bubble, is_gus_up, open_lot, pixel, save_row,
  saved_rig, tally,
}
import ./rules/rig { Place, Rig, Spot }

with test_tabs

test "the middle dancer's tube comes out of its fan" {
  tab = open_lot()
  wait(500ms)
  expect tab.is_visible("The Waving Tube People")
  expect color_at(tab, 2, 0.0, -3.0) == TestColor { r: 26, g: 79, b: 180, a: 255 }
}

test "README.md's first thing to try works as it's shown" {
  set_time_limit(120s)
  tab = open_lot()
  tab.type("Fan", "100")
  wait(3s)
  expect is_gus_up(tab)
  tab.type("Belt", "100")
  wait(3s)
  expect not is_gus_up(tab) and activity(tab) == "Pinched"
  tab.type("Belt", "0")
  wait(3s)
  expect is_gus_up(tab) and activity(tab) != "Pinched"
}

test "it's night on the lot when the device is in dark mode" {
  tab = open_lot()
  wait(300ms)
  expect tab.color_at(css("canvas"), 5.0, 5.0).b > 200
  tab.set_dark_mode(true)
  wait(300ms)
  expect tab.color_at(css("canvas"), 5.0, 5.0).b < 80
}

test "the dancers start misunderstanding each other with no help" {
  set_time_limit(120s)
  tab = open_lot()
  expect tally(tab) == "0 waves returned, 0 by mistake"
  expect becomes_true(15s, () => tab.has_text(css(".headline"), "who was only flailing."))
  expect not tab.has_text(css(".tally"), ", 0 by mistake")
}

// The hello comes before the fans have had time to set anyone flailing.
test "the tally counts each neighbor who's facing a hello, and nobody else" {
  set_time_limit(120s)
  tab = open_lot()
  tab.press("p")
  for _ in 0..2 { tab.click("Remove the last dancer") }

  // Gus faces Rita to begin with, and so does Otis.
  (turned, waves) = each((0, "2 waves"), (1, "1 wave"), (2, "0 waves"))
  for name in ["Gus", "Otis"][..turned] {
    tab.click(role(:tab, name))
    tab.press("t")
  }

  tab.click(role(:tab, "Rita"))
  tab.click("Wave hello")
  wait(1700ms)
  expect tally(tab) == "{waves} returned, 0 by mistake"
}

// Lou and Vern face each other. The first five have their fans off.
test "the sixth and seventh dancers answer too" {
  set_time_limit(120s)
  tab = open_lot()
  tab.press("p")
  for name in ["Gus", "Rita", "Otis", "Mabel", "Dot"] {
    tab.click(role(:tab, name))
    tab.type("Fan", "0")
  }

  for _ in 0..2 { tab.click("Add a dancer") }
  (waver, neighbor) = each(("Lou", "Vern"), ("Vern", "Lou"))
  tab.click(role(:tab, waver))
  tab.click("Wave hello")
  tab.click(role(:tab, neighbor))
  wait(2s)
  expect tally(tab) == "1 wave returned, 0 by mistake"
  expect activity(tab) == "Waving"
}

test "a dancer's hello is drawn in a bubble over its head" {
  tab = open_lot()
  tab.type("Fan", "100")
  tab.click("Show the air")
  wait(6s)
  expect not has_bubble(tab)
  tab.click("Wave hello")
  wait(1s)
  expect has_bubble(tab)
}

const swatches = [
  (240, 69, 58), (255, 200, 32), (47, 125, 246), (47, 193, 90), (255, 98, 171), (255, 138, 31),
  (146, 87, 240),
]

// How much of the sky has a bubble's paper on it, in sample points. The air view dims the clouds.
fn paper_showing(tab: BrowserTab) -> Int {
  var points = 0
  for y in 100..310 by 2 {
    for x in 3..390 by 7 {
      if tab.color_at(css("canvas"), F64(x), F64(y)).r > 200 { points += 1 }
    }
  }

  points
}

test "when all seven speak at once on a phone, all seven bubbles show, each in its speaker's color" {
  set_time_limit(3m)
  tab = open_lot(width: 390, height: 800)
  fill_row(tab)
  tab.click("Show the air")
  for _ in 0..7 {
    tab.type("Fan", "100")
    tab.press("n")
  }

  wait(2s)
  tab.press("w")
  wait(300ms)
  one = paper_showing(tab)
  for _ in 0..6 {
    tab.press("n")
    tab.press("w")
  }

  wait(600ms)
  expect one > 20 and paper_showing(tab) > 6 * one

  // Some of each one's rim is straight above its own dancer.
  for seat, (r, g, b) in swatches {
    x = pixel(tab, seat, 0.0, 0.0, seats: 7).x
    expect any y in 100..300 {
      tab.color_at(css("canvas"), x, F64(y)) == TestColor { r, g, b, a: 255 }
    }
  }
}

test "seven dancers with every clip and string still answer, and keep them all" {
  set_time_limit(120s)
  full = Rig {
    clips: Place.all,
    strings: [Spot { x: 0, y: -364 }, Spot { x: -80, y: -340 }, Spot { x: 80, y: -340 }],
  }

  var lineup = Lineup(7)
  for seat in 0..7 {
    lineup.change(seat, (edit member) => member.settings.rig = full)
  }

  tab = open_lot()
  save_row(tab, lineup)
  wait(5s)
  expect tab.is_visible("Gus has 19 clips and 3 strings.")
  expect tally(tab) == "7 waves returned, 7 by mistake"
  expect every seat in 0..7 { saved_rig(tab, seat) == full }
}

test "random clicks and keys don't break the page" {
  set_time_limit(3m)
  open_lot().run_random_steps(40)
}

test "a phone gets three dancers, and even seven don't push anything off its screen" {
  tab = open_lot(width: 360, height: 700)
  expect tab.texts(role(:tab)) == ["Gus", "Rita", "Otis"]
  fill_row(tab)
  tab.click("Show the air")
  wait(2s)
  expect not tab.overflows_horizontally(css("html"))
  expect not tab.bounding_box(css("h1")).overlaps(tab.bounding_box(css(".toolbar")))
}

test "on a paused phone, the Resume button doesn't cover the hint" {
  tab = open_lot(width: 360, height: 700, is_motion_reduced: true)
  expect not tab.bounding_box("Resume").overlaps(tab.bounding_box(css(".hint")))
}

// The last three hints are the longest.
test "at any width, nothing that floats over the sky covers anything else" {
  set_time_limit(120s)
  tab = open_lot()
  later = each("", `,"trap"`, `,"trap","tie"`)
  tab.store(:local, "tricks", `["pinch","bend","vent","gale","prank"` + later + `]`)
  tab.press("p")
  for width in [320, 360, 500, 720, 721, 900, 1400] {
    tab.resize(width, 700)
    boxes = tab.bounding_boxes(css("h1, .hint, .lot button"))
    expect boxes.size == 8
    expect_apart(boxes)
  }
}
