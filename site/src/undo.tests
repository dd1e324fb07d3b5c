import test_tabs { BrowserTab, css, role, wait }
import ./helpers { names, open_lot, pressed, readings, rename, rig_status, saved_rig }

with test_tabs

const first_names: List<Text> = ["Gus", "Rita", "Otis", "Mabel", "Dot"]

test "starting over can be undone" {
  tab = open_lot()
  tab.click("Add a dancer")
  tab.click("Start over")
  expect tab.texts(role(:tab)) == first_names
  tab.click("Undo")
  expect tab.texts(role(:tab)) == first_names + ["Lou"]
}

fn press_newest_undo(tab: BrowserTab) {
  tab.press("f8")
  tab.press("enter")
}

test "a dancer who's removed is named in a notice, and Undo brings her back as she was" {
  set_time_limit(120s)
  tab = open_lot()
  tab.click(role(:tab, "Dot"))
  rename(tab, "Zed")
  tab.type("Fan", "90")
  tab.click("Knee")
  tab.click("Remove the last dancer")
  expect tab.texts(role(:tab)) == first_names[..4] and tab.is_visible("Zed has left the row.")
  tab.click("Undo")
  expect tab.is_visible("Your row is back.") and tab.count("Undo") == 0
  if each(false, true) { tab.reload() }
  expect tab.texts(role(:tab)) == ["Gus", "Rita", "Otis", "Mabel", "Zed"]
  tab.click(role(:tab, "Zed"))
  expect readings(tab) == ["90%", "Off"]
  expect pressed(tab) == ["Knee", "Left"]
  tab.click("Name and color")
  expect tab.attribute("Pink", "aria-pressed") == "true"
}

test "removals from the first row can be undone one by one" {
  tab = open_lot()
  for _ in 0..2 { tab.click("Remove the last dancer") }
  expect tab.is_visible("Dot has left the row.") and tab.is_visible("Mabel has left the row.")
  for size in [4, 5] {
    press_newest_undo(tab)
    expect tab.texts(role(:tab)) == first_names[..size] and tab.count("Undo") == 5 - size
  }
}

test "undoing a removal offers back any newer work that it takes away" {
  set_time_limit(120s)
  tab = open_lot()
  tab.click("Remove the last dancer")
  rename(tab, "Hank")
  tab.click("Undo")
  expect tab.texts(role(:tab)) == first_names
  tab.click("Undo")
  expect tab.texts(role(:tab)) == ["Hank", "Rita", "Otis", "Mabel"]
}

test "starting over twice is undone by one Undo" {
  tab = open_lot()
  rename(tab, "Wanda")
  for _ in 0..2 { tab.click("Start over") }
  press_newest_undo(tab)
  expect tab.texts(role(:tab))[0] == "Wanda"
}

test "an Undo that takes away newer work, from either tab, can be undone too" {
  set_time_limit(120s)
  (tab, other) = (open_lot(), open_lot())
  rename(tab, "Wanda")
  tab.click("Start over")
  rename(each(tab, other), "Hank")
  tab.click("Undo")
  expect tab.texts(role(:tab))[0] == "Wanda"
  tab.click("Undo")
  expect tab.texts(role(:tab))[0] == "Hank"
}

// The pointer and the focus stay on the row's buttons, since either would keep a notice open.
test "starting the first row over offers no Undo, and a removal offers one for ten seconds" {
  set_time_limit(120s)
  tab = open_lot(width: 700, height: 800)
  tab.click("Start over")
  expect tab.is_visible("The row is back as it began.") and tab.count("Undo") == 0
  tab.click("Remove the last dancer")
  wait(9s)
  expect tab.count("Undo") == 1
  wait(2s)
  expect tab.count("Undo") == 0 and names(tab) == "Gus Rita Otis Mabel"
}

type Move = name_here | name_elsewhere | turn_fan | start_over | undo_oldest | undo_newest

// The names as they're saved, which this tab may not have heard of.
fn saved_text(tab: BrowserTab) -> Text { tab.stored(:local, "lineup") else "" }

// The newest toast comes first, and not all of them have an Undo.
fn press_oldest_undo(tab: BrowserTab) {
  toasts_shown = tab.texts(css(".toasts > *"))
  oldest = toasts_shown.find_last_where(text => text.contains("Undo")) else panic("there's no Undo")
  tab.click(css(".toasts > :nth-child({oldest + 1}) button", text: "Undo"))
}

// Each move has a dancer of its own, so that no name is ever typed over.
test "whatever is started over or undone, every name that was given can still be got back" {
  set_time_limit(3m)
  tab = open_lot()
  tab.press("f")
  var given = List<Text>()
  for seat, move in [Move.name_here, :start_over, each(Move.all), each(Move.all)] {
    (regular, name) = (first_names[seat], "Guest {seat}")
    match move {
      :name_here => {
        tab.click(role(:tab, regular))
        rename(tab, name)
        given.push(name)
      }
      :name_elsewhere => {
        tab.store(:local, "lineup", saved_text(tab).replace(regular, name), is_heard: false)
        given.push(name)
      }
      :turn_fan => for _ in first_names {
        tab.press("f")
        tab.press("n")
      }
      :start_over => tab.click(role(:button, "Start over"))
      :undo_oldest => if tab.count("Undo") > 0 { press_oldest_undo(tab) }
      :undo_newest => if tab.count("Undo") > 0 { press_newest_undo(tab) }
    }
  }

  expect lost_names(tab, given) == []
}

// The names that no Undo brings back.
fn lost_names(tab: BrowserTab, given: [Text]) -> List<Text> {
  var seen = saved_text(tab)
  for _ in 0..tab.count("Undo") {
    press_oldest_undo(tab)
    seen.add(saved_text(tab))
  }

  given.filter(name => not seen.contains(name))
}

// This finds the buttons on the page, so it covers any that's added later.
test "no button beside the tabs loses a name, even one that this tab hasn't heard of" {
  set_time_limit(3m)
  tab = open_lot()
  tab.press("f")
  button = css(".lineup > button:nth-of-type({each(1..=tab.count(css(".lineup > button")))})")
  var given = List<Text>()
  for regular in ["Dot", "Mabel", "Gus"] {
    if not saved_text(tab).contains(regular) { continue }
    name = "Guest {given.size}"
    tab.store(:local, "lineup", saved_text(tab).replace(regular, name), is_heard: false)
    given.push(name)
    if not tab.is_disabled(button) { tab.press_in(button, "enter") }
    if tab.is_visible(role(:dialog)) { tab.press("escape") }
  }

  if each(false, true) and tab.count("Undo") > 0 { press_newest_undo(tab) }
  expect lost_names(tab, given) == []
}

// Gives the chosen dancer two clips and a string, from the keyboard.
fn rig_up(tab: BrowserTab) {
  for key in ["c", "x", "k", "k", "x", "r", "x", "up", "h"] { tab.press(key) }
}

fn rig_words(tab: BrowserTab, name: Str) -> Text {
  tab.click(role(:tab, name))
  rig_status(tab)
}

test "clips and strings outlast a reload, leave with their dancer or when it's set free, and Undo brings them back" {
  set_time_limit(3m)
  tab = open_lot()
  for key in ["c", "j", "x", "k"] { tab.press(key) }
  tab.click(role(:tab, "Dot"))
  for key in ["f", "b", "2"] { tab.press(key) }
  rig_up(tab)
  (gus, dot) = (saved_rig(tab, 0), saved_rig(tab, 4))
  tab.resize(600, 900)
  tab.reload()
  wait(1s)
  expect rig_words(tab, "Dot") == "Dot has 2 clips and 1 string." and saved_rig(tab, 4) == dot
  tab.click("Remove the last dancer")
  press_newest_undo(tab)
  expect saved_rig(tab, 4) == dot

  tab.click(role(:tab, "Dot"))
  tab.click("Set free")
  expect tab.is_visible("Dot has been set free.")
  expect rig_words(tab, "Dot") == "Dot has no clips or strings." and saved_rig(tab, 0) == gus
  expect readings(tab) == ["75%", "Pinched shut"]
  expect pressed(tab) == ["Belly", "Left"]
  press_newest_undo(tab)
  expect saved_rig(tab, 4) == dot and tab.count("Undo") == 0

  for button in ["Remove the last dancer", "Add a dancer"] { tab.click(button) }
  expect rig_words(tab, "Dot") == "Dot has no clips or strings."
}

test "starting over clears everyone's clips and strings, and Undo brings them back" {
  set_time_limit(120s)
  tab = open_lot()
  rig_up(tab)
  for key in ["n", "c", "x"] { tab.press(key) }
  before = [0, 1].map(seat => saved_rig(tab, seat))
  tab.click("Start over")
  expect every seat in 0..5 { saved_rig(tab, seat) == Rig {} }
  tab.click("Undo")
  expect [0, 1].map(seat => saved_rig(tab, seat)) == before and not before.has(Rig {})
}

test "setting a dancer free twice has one Undo, which offers back any newer work that it takes away" {
  set_time_limit(120s)
  tab = open_lot()
  rig_up(tab)
  for _ in 0..2 { tab.press("u") }
  expect tab.is_visible("Gus is already free.") and tab.count("Undo") == 1
  rename(tab, "Hank")
  tab.click("Undo")
  expect rig_words(tab, "Gus") == "Gus has 2 clips and 1 string."
  tab.click("Undo")
  expect rig_words(tab, "Hank") == "Hank has no clips or strings."
}
