import test_tabs { BrowserTab, role, wait }
import ./helpers { chosen, color_at, names, open_lot, pressed, readings, rename }

with test_tabs

test "names, colors and settings outlast a reload" {
  tab = open_lot()
  tab.click("Remove the last dancer")
  tab.click("Name and color")
  tab.type("Name", "Wanda")
  tab.click("Purple")
  tab.click("Done")
  tab.type("Fan", "35")
  tab.click("Chest")
  tab.reload()
  expect tab.texts(role(:tab)) == ["Wanda", "Rita", "Otis", "Mabel"]

  // Her name has shortcuts in it, and typing it ran none of them.
  expect readings(tab) == ["35%", "Off"]
  expect pressed(tab) == ["Chest", "Right"]
  wait(300ms)
  collar = color_at(tab, 0, 0.0, -3.0, seats: 4)
  expect (collar.r, collar.g, collar.b) == (97, 48, 181)
}

test "a dancer whose name is left blank goes by its color" {
  tab = open_lot()
  tab.click("Name and color")
  tab.type("Name", "")
  tab.press("escape")
  expect tab.texts(role(:tab))[0] == "Red"
}

// Which points across the first dancer's plate have lettering on them. The plate itself is white.
fn lettering(tab: BrowserTab) -> List<Bool> {
  wait(300ms)
  List.filled_by(15, step => color_at(tab, 0, F64(step - 7) * 4.0, 104.0).g < 128)
}

test "the plate of a dancer with no name isn't blank" {
  tab = open_lot()
  rename(tab, "")
  expect lettering(tab).has(true)
}

test "however a name is typed, the plate reads the same as the tab" {
  set_time_limit(120s)
  tab = open_lot()
  rename(tab, each("", " ", "\u{3000}", "      Hank", "Hank      "))
  as_typed = lettering(tab)
  rename(tab, tab.texts(role(:tab))[0])
  expect as_typed == lettering(tab) and as_typed.has(true)
}

test "a name takes twelve letters at most" {
  tab = open_lot()
  tab.click("Name and color")
  tab.type("Name", "")
  for letter in "abcdefghijklmn".chars { tab.press_in("Name", "{letter}") }
  tab.click("Done")
  expect chosen(tab) == "abcdefghijkl"
}

test "turning a fan keeps a name from another tab that this one hasn't heard of yet" {
  tab = open_lot()
  tab.press("f")
  text = tab.stored(:local, "lineup") else panic("the row wasn't saved")
  tab.store(:local, "lineup", text.replace("Gus", "Wanda"), is_heard: false)
  tab.press("f")
  expect tab.texts(role(:tab))[0] == "Wanda"
  expect readings(tab)[0] == "80%"
}

test "a saved row that makes no sense is replaced by the first one" {
  tab = open_lot()
  tab.store(:local, "lineup", each("oops", `{"members":[]}`))
  tab.reload()
  expect names(tab) == "Gus Rita Otis Mabel Dot"
}

test "a second tab can shrink the row under the first" {
  set_time_limit(120s)
  (tab, other) = (open_lot(), open_lot())
  tab.click(role(:tab, "Dot"))
  tab.click("Wave hello")
  other.click("Remove the last dancer")
  wait(1s)
  expect chosen(tab) == "Mabel"
}

test "the controls still work when nothing can be saved" {
  tab = open_lot()
  tab.set_storage_full(true)
  tab.press("f")
  tab.press("b")
  expect readings(tab) == ["70%", "Pinched shut"]
}

test "a first visit under 700 pixels wide has three dancers, and so does starting over once it's wider" {
  set_time_limit(120s)
  tab = open_lot(width: 699, height: 800)
  expect names(tab) == "Gus Rita Otis"
  tab.resize(1280, 800)
  for button in ["Add a dancer", "Start over"] { tab.click(button) }
  expect names(tab) == "Gus Rita Otis"
  expect tab.is_visible("The row is back as it began.") and tab.count("Undo") == 1
}

test "a first visit at 700 pixels wide has five dancers" {
  expect names(open_lot(width: 700, height: 800)) == "Gus Rita Otis Mabel Dot"
}
