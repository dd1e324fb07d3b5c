// Moving a dancer along the row, through the whole page.
import test_tabs { BrowserTab, css, role, wait }
import ./cast { Lineup, regulars }
import ./helpers {
  activity, chosen, color_at, expect_apart, gauge, has_bubble, is_gus_up, only_text, open_lot,
  open_row, pixel, pressed, save_row, saved_rig, saved_row, tab_in_view, tally, touch,
}
import ./rules/rig { Rig, Spot }

with test_tabs

const left = "q"
const right = "e"
const left_button = "Move the dancer left"
const right_button = "Move the dancer right"

// The collar on each regular's fan. A clip can hang over part of it.
const collars = [
  (181, 36, 31), (209, 143, 0), (26, 79, 180), (21, 132, 59), (201, 47, 123), (199, 90, 0),
  (97, 48, 181),
]

// The names on the tabs, which the picture and the saved row have to agree with.
fn read_row(tab: BrowserTab) -> Text {
  wait(700ms)
  row = tab.texts(role(:tab))
  for seat, name in row {
    regular = regulars.find_where(member => member.name == name) else panic("it's a stranger")
    expect [-28.0, 0.0, 28.0].any(x => {
      collar = color_at(tab, seat, x, -3.0, seats: row.size)
      (collar.r, collar.g, collar.b) == collars[regular]
    })
  }

  if saved_row(tab) is some(lineup) { expect lineup.members.map(member => member.name) == row }
  row.join(" ")
}

fn choose(tab: BrowserTab, name: Str) { tab.press_in(role(:tab, name), "enter") }

test "Otis and Rita change places and back, and each keeps a color, a fan and a facing" {
  set_time_limit(120s)
  tab = open_lot(width: 1280, height: 800)
  tab.click(role(:tab, "Otis"))
  tab.click(left_button)
  expect read_row(tab) == "Gus Otis Rita Mabel Dot" and chosen(tab) == "Otis"
  expect tab.value("Fan") == "55" and pressed(tab) == ["Left"]
  tab.click(role(:tab, "Rita"))
  expect tab.value("Fan") == "70"
  tab.click(role(:tab, "Otis"))
  tab.click(right_button)
  expect read_row(tab) == "Gus Rita Otis Mabel Dot" and saved_row(tab) == Lineup(5)
}

fn heard(tab: BrowserTab) -> Text { only_text(tab, "#move-status") }

test "the keyboard takes Gus to the end, where the button does nothing and keeps the focus" {
  set_time_limit(120s)
  tab = open_lot()
  expect tab.is_disabled(left_button) and tab.is_enabled(right_button)
  tab.focus("Start over")
  for key in ["tab", "enter", left] { tab.press(key) }
  expect tab.is_focused(left_button) and saved_row(tab) is none and heard(tab) == ""
  tab.press("tab")
  for place in ["second", "third", "fourth", "fifth", "fifth"] {
    tab.press("enter")
    expect heard(tab) == "Gus is {place} of five." and tab.is_focused(right_button)
  }

  expect read_row(tab) == "Rita Otis Mabel Dot Gus"
  expect tab.is_disabled(right_button) and tab.is_enabled(left_button)

  // A click doesn't lose the focus either.
  tab.point_at(right_button, 10.0, 10.0)
  tab.pointer_down()
  tab.pointer_up()
  expect tab.is_focused(right_button) and tab.texts(role(:tab))[4] == "Gus"
}

test "in a row of one, neither move does anything" {
  tab = open_row([60])
  before = saved_row(tab)
  for key in [left, right] { tab.press(key) }
  expect tab.is_disabled(left_button) and tab.is_disabled(right_button)
  expect saved_row(tab) == before and heard(tab) == "" and read_row(tab) == "Gus"
}

test "a tab that has the focus keeps it when its dancer is moved" {
  tab = open_lot()
  tab.focus(role(:tab, "Gus"))
  for key in [right, right, left] {
    tab.press(key)
    expect tab.is_focused(role(:tab, "Gus"))
  }
}

test "on a phone, Gus's tab stays in view as he's moved past six others, and the page stays put" {
  set_time_limit(3m)
  tab = open_lot(width: 390, height: 800, is_touched: true)
  for _ in 0..4 { tab.tap("Add a dancer") }
  tab.press("n")
  button = tab.bounding_box(right_button)
  for seat in 1..7 {
    tab.tap(right_button)
    expect tab_in_view(tab) == "Gus" and tab.texts(role(:tab))[seat] == "Gus"
    expect tab.bounding_box(css("canvas")).y == 0.0 and tab.bounding_box(right_button) == button
  }

  expect read_row(tab) == "Rita Otis Mabel Dot Lou Vern Gus"
  expect heard(tab) == "Gus is seventh of seven."
}

test "at any width, the buttons cover no other control" {
  set_time_limit(120s)
  tab = open_lot(width: 390, height: 800, is_touched: each(false, true))
  save_row(tab, Lineup(7))
  for key in ["p", "b"] { tab.press(key) }
  for width in [320, 390, 720, 721, 1099, 1100] {
    tab.resize(width, 800)
    expect not tab.overflows_horizontally(css("html"))
    expect_apart(tab.bounding_boxes(css(".lineup > *, .knob > *")))
  }
}

test "Dot takes her clips, her string and her vent along, in another tab and after a reload" {
  set_time_limit(3m)
  (tab, other) = (open_lot(), open_lot())
  choose(tab, "Dot")
  for key in ["c", "x", "k", "k", "x", "r", "x", "h", "1"] { tab.press(key) }
  rig = saved_rig(tab, 4)
  expect rig.clips.size == 2 and rig.string(:head) is not none
  tab.press(left)
  tab.reload()
  expect saved_rig(tab, 3) == rig and saved_rig(tab, 4) == Rig {}
  for each_tab in [tab, other] {
    expect read_row(each_tab) == "Gus Rita Otis Dot Mabel"
    choose(each_tab, "Dot")
    expect each_tab.is_visible("Dot has 2 clips and 1 string.") and pressed(each_tab).has("Knee")
    choose(each_tab, "Mabel")
    expect each_tab.is_visible("Mabel has no clips or strings.") and pressed(each_tab) == ["Right"]
  }

  tab.click("Remove the last dancer")
  expect tab.is_visible("Mabel has left the row.") and read_row(tab) == "Gus Rita Otis Dot"
}

test "from the far end, Gus's hello is answered only once Otis has turned round" {
  set_time_limit(120s)
  tab = open_row([100, 100, 100])
  for _ in 0..2 { tab.press(right) }
  tab.click("Wave hello")
  wait(4s)
  expect tally(tab) == "0 waves returned, 0 by mistake"
  choose(tab, "Otis")
  tab.press("t")
  choose(tab, "Gus")
  tab.click("Wave hello")
  wait(1500ms)
  choose(tab, "Otis")
  expect tally(tab) == "1 wave returned, 0 by mistake" and activity(tab) == "Waving"
}

test "Gus is still standing, and Rita still flat, after a move during a pause in either tab" {
  set_time_limit(120s)
  tab = open_row([100, 0])
  tab.press("p")
  reading = gauge(tab)
  mover = if each(true, false) { tab } else { open_lot() }
  mover.press(right)
  expect read_row(tab) == "Rita Gus" and tab.is_visible("Resume") and tab.count("Undo") == 0
  expect chosen(tab) == "Gus" and gauge(tab) == reading and reading[0] == "Standing"
  expect is_gus_up(tab, seat: 1, seats: 2) and not is_gus_up(tab, seat: 0, seats: 2)
  choose(tab, "Rita")
  expect gauge(tab) == ["Asleep", "0 L/s", "0 L", "0 L/s"]
  choose(tab, "Gus")
  tab.click("Resume")
  for _ in 0..4 {
    wait(200ms)
    expect is_gus_up(tab, seat: 1, seats: 2) and activity(tab) == "Standing"
  }
}

test "a bubble and a waiting hello go with their dancer" {
  set_time_limit(120s)
  tab = open_row([100, 0])
  for key in ["a", "w", "w"] { tab.press(key) }
  wait(500ms)
  tab.press("p")
  for (key, is_first) in [(right, false), (left, true), (right, false)] {
    tab.press(key)
    wait(300ms)
    expect has_bubble(tab, seats: 2) == is_first and tab.is_visible("Hello waiting")
  }
}

// Both fingers are on knee vents. If it's lifted at once, the first would be a tap.
test "a move frees Rita from a finger, which then opens no vent, and Dot is still pinched" {
  set_time_limit(120s)
  tab = open_row([100, 100, 100, 100, 100])
  touch(tab, 1, 0.0, -70.0)
  touch(tab, 4, 0.0, -70.0, finger: 2)
  is_quick = each(true, false)
  if not is_quick { wait(1s) }
  for key in ["n", right] { tab.press(key) }
  if is_quick { tab.finger_up() }
  expect read_row(tab) == "Rita Gus Otis Mabel Dot"
  for name in ["Rita", "Gus", "Dot"] {
    choose(tab, name)
    expect (activity(tab) == "Pinched") == (name == "Dot")
  }

  if not is_quick { tab.finger_up() }
  expect saved_row(tab)?.members.all(member => member.settings.open_vents.is_empty()) == true
}

test "whatever a finger was doing to either of the two, it does no more after a move from any tab" {
  set_time_limit(3m)
  (tab, seat) = (open_lot(), each(0, 1))
  mover = if seat == 0 { tab } else { open_lot() }
  (tool, y, is_dragged) =
    each(("h", 34.0, true), ("h", 102.0, false), ("c", -28.0, false), ("r", -28.0, true))
  tab.press(tool)
  wait(500ms)
  touch(tab, seat, 0.0, y)
  from = pixel(tab, seat, 0.0, y)
  if is_dragged { tab.finger_move(css("canvas"), from.x, from.y - 15.0) }
  mover.press(right)
  before = saved_row(tab)
  if is_dragged { tab.finger_move(css("canvas"), from.x, from.y - 40.0) }
  tab.finger_up()
  expect saved_row(tab) == before and tab.texts(role(:tab))[..2] == ["Rita", "Gus"]
}

test "starting over brings back the first order, and its Undo the one that was made" {
  set_time_limit(120s)
  tab = open_lot()
  choose(tab, "Dot")
  for _ in 0..2 { tab.press(left) }
  expect read_row(tab) == "Gus Rita Dot Otis Mabel"
  tab.click("Start over")
  expect read_row(tab) == "Gus Rita Otis Mabel Dot" and chosen(tab) == "Dot"
  tab.click("Undo")
  expect read_row(tab) == "Gus Rita Dot Otis Mabel" and chosen(tab) == "Dot"
}

test "starting over brings a removed dancer back to its place, and the other keeps her wave" {
  set_time_limit(120s)
  tab = open_row([100, 100])
  tab.press(right)
  tab.click("Remove the last dancer")
  for _ in 0..2 { tab.press("w") }
  tab.click("Start over")
  expect tab.is_visible("Hello waiting") and chosen(tab) == "Rita"
  choose(tab, "Gus")
  expect not tab.is_visible("Hello waiting")
  expect read_row(tab) == "Gus Rita Otis Mabel Dot"
}

// Otis comes back to the seat that Mabel left, so two of the spare ids change places.
test "adding a dancer isn't a move, and ends nobody's rest" {
  set_time_limit(120s)
  var lineup = Lineup(4)
  lineup.move(2, :right)
  for id in 0..2 {
    lineup.remove_last()
    lineup.change(id, (edit member) => member.settings.turn_round())
  }

  lineup.change(0, (edit gus) => gus.settings.rig.set_string(:left_wrist, Spot { x: 0, y: -350 }))
  lineup.change(1, (edit rita) => rita.settings.belt = 100)
  tab = open_lot()
  save_row(tab, lineup)
  for key in ["n", "w"] { tab.press(key) }
  wait(3s)
  tab.press("t")
  tab.click("Add a dancer")

  // Otis answers Gus's arm at once, and Rita only when she has rested.
  wait(2s)
  expect tally(tab) == "1 wave returned, 1 by mistake"
  wait(3s)
  expect tally(tab) == "2 waves returned, 2 by mistake"
}

// What the controls show of each regular's air, and whether it has a hello waiting.
fn doings(tab: BrowserTab) -> List<(List<Text>, Bool)> {
  regulars.map(member => {
    choose(tab, member.name)
    (gauge(tab), tab.is_visible("Hello waiting"))
  })
}

test "when a row of seven is reversed in one go, each dancer carries on in its new place" {
  set_time_limit(3m)
  tab = open_row([40, 50, 60, 70, 80, 90, 100])
  for key in ["n", "w", "w", "p"] { tab.press(key) }
  before = doings(tab)
  expect before.map(doing => doing.1) == [false, true, false, false, false, false, false]
  var lineup = saved_row(tab) else panic("the row wasn't saved")
  for id in 0..7 {
    for _ in id..6 { lineup.move(id, :right) }
  }

  save_row(tab, lineup)
  expect read_row(tab) == "Vern Lou Dot Mabel Otis Rita Gus" and doings(tab) == before
}

test "a change reaches its own dancer, though another tab has moved it and this one hasn't heard" {
  set_time_limit(120s)
  tab = open_lot()
  for key in ["c", "x"] { tab.press(key) }
  var moved = saved_row(tab) else panic("the row wasn't saved")
  for _ in 0..2 { moved.move(0, :right) }
  save_row(tab, moved, is_heard: false)
  key = each("f", "u", right)
  tab.press(key)
  match key {
    "f" => moved.change(0, (edit gus) => gus.settings.fan = 70)
    "u" => moved.change(0, (edit gus) => gus.settings.rig = Rig {})
    else => moved.move(0, :right)
  }

  expect saved_row(tab) == moved and chosen(tab) == "Gus"
}

test "the help lists the keys, and one that's held down moves a dancer as far as the end" {
  tab = open_lot()
  tab.key_down(right)
  for _ in 0..6 { tab.key_repeat(right) }
  tab.key_up(right)
  expect read_row(tab) == "Rita Otis Mabel Dot Gus"
  tab.press("?")
  tab.click("Keyboard shortcuts")
  for label in [left_button, right_button] { expect tab.has_text(css(".shortcuts"), label) }
}
