// Which dancer is chosen, as the row changes around it.
import test_tabs { BrowserTab, role }
import ./helpers { chosen, open_lot }

with test_tabs

const add = "Add a dancer"
const remove = "Remove the last dancer"

fn names(tab: BrowserTab) -> Text { tab.texts(role(:tab)).join(" ") }

test "what's typed goes to Mabel, who was left chosen, though another tab has moved her" {
  set_time_limit(120s)
  (tab, other) = (open_lot(), open_lot())
  for target in [role(:tab, "Dot"), remove, "Name and color"] { tab.click(target) }
  for target in [role(:tab, "Mabel"), "Move the dancer left"] { other.click(target) }
  for key in ["end", "z"] { tab.press_in("Name", key) }
  tab.press("escape")
  expect [tab, other].all(each_tab => names(each_tab) == "Gus Rita Mabelz Otis")
}

test "whoever is left chosen still is after starting over, and after an Undo" {
  set_time_limit(120s)
  tab = open_lot()
  tab.click(role(:tab, "Dot"))
  for _ in 0..2 { tab.press("q") }
  for target in [role(:tab, "Mabel"), remove] { tab.click(target) }
  expect chosen(tab) == "Otis"
  tab.click("Start over")
  expect chosen(tab) == "Otis"
  for target in [role(:tab, "Dot"), remove] { tab.click(target) }
  expect chosen(tab) == "Mabel"
  for key in ["f8", "enter"] { tab.press(key) }
  expect names(tab) == "Gus Rita Otis Mabel Dot" and chosen(tab) == "Mabel"
}

test "Rita stays chosen after starting over, though she came back in the place that Gus had left" {
  set_time_limit(120s)
  tab = open_lot()
  for key in "e e e e n e e e".split(' ') { tab.press(key) }
  for button in [remove, remove, add, add] { tab.click(button) }
  expect names(tab) == "Otis Mabel Dot Gus Rita" and chosen(tab) == "Rita"
  tab.click("Start over")
  expect chosen(tab) == "Rita"
}
