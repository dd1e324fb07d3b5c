import test_tabs { css, role, wait }
import ./helpers { activity, chosen, gauge, open_lot, pressed, readings, rig_status, saved_rig }
import ./rules/rig { Rig, Spot }

with test_tabs

test "the keys work on the chosen dancer, and the fan stops at its ends" {
  tab = open_lot()
  for key in ["n", "t", "b", "1", "3", "1", "f", "f", "f", "f", "d"] { tab.press(key) }
  expect chosen(tab) == "Rita"
  expect readings(tab) == ["90%", "Pinched shut"]
  expect pressed(tab) == ["Chest", "Right"]
  for _ in 0..4 { tab.press("n") }
  for _ in 0..7 { tab.press("d") }
  expect chosen(tab) == "Gus"
  expect readings(tab) == ["Off", "Off"]
}

test "a held key flips its switch once" {
  tab = open_lot()
  tab.key_down("b")
  tab.key_repeat("b")
  tab.key_up("b")
  expect readings(tab) == ["60%", "Pinched shut"]
}

test "a pause stops the air, and waving ends the pause" {
  tab = open_lot()
  wait(1s)
  tab.press("p")
  before = gauge(tab)
  wait(1s)
  expect gauge(tab) == before and tab.is_visible("Resume")
  tab.click("Wave hello")
  wait(1s)
  expect activity(tab) == "Waving" and not tab.is_visible("Resume")
}

test "slow motion makes a wave last four times as long" {
  set_time_limit(120s)
  tab = open_lot()
  tab.click("Slow motion")
  tab.press("w")
  wait(8s)
  expect activity(tab) == "Waving"
  wait(3s)
  expect activity(tab) != "Waving"
}

test "someone who asks for less motion finds the dancers up, and still" {
  tab = open_lot(is_motion_reduced: true)
  wait(300ms)
  before = gauge(tab)
  wait(1s)
  expect gauge(tab) == before and before[2] != "0 L"
  tab.click("Resume")
  wait(1s)
  expect gauge(tab) != before
}

test "the help opens by its key, and closes by its button or Escape" {
  tab = open_lot()
  tab.press("?")
  tab.click("Keyboard shortcuts")
  expect tab.has_text(role(:dialog), "Turn round")
  tab.click("Back to the lot")
  expect not tab.is_visible(role(:dialog))
  tab.click("How to play")
  expect tab.is_visible(role(:dialog))
  tab.press("escape")
  expect not tab.is_visible(role(:dialog))
}

test "the sound is off until it's asked for, and the show goes on with it" {
  tab = open_lot()
  expect tab.attribute("Sound", "aria-pressed") == "false"
  tab.press("m")
  tab.press("w")
  wait(3s)
  expect tab.attribute("Sound", "aria-pressed") == "true"
  expect not tab.has_text(css(".tally"), "0 waves returned")
}

test "the keys choose a tool and a place, and put on and remove the chosen dancer's clips" {
  tab = open_lot()
  tab.press("x")
  expect saved_rig(tab, 0) == Rig {}
  for key in ["n", "c", "x", "k", "k", "x", "j", "j", "x", "j", "j", "j", "j", "x"] {
    tab.press(key)
  }

  expect saved_rig(tab, 1).clips == [:upper_belly, :right_wrist] and saved_rig(tab, 0) == Rig {}
  expect tab.is_focused("Take off") and tab.value("Place") == "right_wrist"
  for key in ["up", "x"] { tab.press_in("Place", key) }
  expect saved_rig(tab, 1).clips == [:upper_belly, :right_wrist, :right_elbow]
  tab.press("h")
  expect tab.texts(css(".tools [aria-pressed=true]")) == ["Hand"]
}

// The window is so short that the page can scroll.
test "the arrows move a string and nothing else, wherever the focus was, and Tab still leaves" {
  set_time_limit(120s)
  tab = open_lot()
  tab.resize(900, 400)
  wait(2s)
  tab.focus(each("Fan", css("[aria-selected=true]"), "Pause"))
  for key in ["r", "x"] { tab.press(key) }
  start = saved_rig(tab, 0).string(:head) else panic("it wasn't tied")
  scrolled = tab.bounding_box(css("canvas")).y
  tab.key_down("down")
  for _ in 0..4 { tab.key_repeat("down") }
  tab.key_up("down")
  for key in ["left", "right", "right", "up"] { tab.press(key) }
  wait(500ms)
  expect saved_rig(tab, 0).string(:head) == Spot { x: start.x + 20, y: start.y + 80 }
  expect tab.bounding_box(css("canvas")).y == scrolled and scrolled < 0.0
  expect readings(tab)[0] == "60%" and chosen(tab) == "Gus"
  expect tab.is_focused("Cut")
  tab.press("tab")
  expect tab.is_focused(role(:button, "Move the string left"))
}

test "a slider or a tab that has the focus keeps its arrows, and the string stays put" {
  tab = open_lot()
  for key in ["r", "x"] { tab.press(key) }
  before = saved_rig(tab, 0)
  tab.press_in("Fan", "right")
  expect readings(tab)[0] == "61%"
  for key in ["right", "left"] { tab.press_in(css("[aria-selected=true]"), key) }
  expect saved_rig(tab, 0) == before and before != Rig {}
}

test "the help lists the keys for clips and strings" {
  tab = open_lot()
  tab.press("?")
  tab.click("Keyboard shortcuts")
  for label in ["Next place", "Clip, unclip, tie or cut", "Move the string up"] {
    expect tab.has_text(css(".shortcuts"), label)
  }
}

test "Clip and String each keep their own place, which goes round from one end to the other" {
  tab = open_lot()
  for key in ["c", "k", "r", "j"] { tab.press(key) }
  expect rig_status(tab) == "Gus's right wrist has nothing on it."
  for (key, place) in [("c", "lower belly"), ("r", "right wrist"), ("k", "head")] {
    tab.press(key)
    expect rig_status(tab) == "Gus's {place} has nothing on it."
  }
}

test "the key for the belt shuts one that's partly tight, and then takes it right off" {
  tab = open_lot()
  tab.type("Belt", "40")
  expect readings(tab)[1] == "40% tight"
  for reading in ["Pinched shut", "Off"] {
    tab.press("b")
    expect readings(tab)[1] == reading
  }
}
