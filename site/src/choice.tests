// Which dancer is chosen, as the row changes around it.
import random
import test_tabs { BrowserTab, role }
import ./cast { Lineup }
import ./helpers { chosen, names, open_lot, readings, rename, save_row, saved_row }
import ./rules/order { Id }

with test_tabs

const add = "Add a dancer"
const remove = "Remove the last dancer"

test "what's typed goes to Mabel, who was left chosen, though another tab has moved her" {
  set_time_limit(120s)
  (tab, other) = (open_lot(), open_lot())
  for target in [role(:tab, "Dot"), remove, "Name and color"] { tab.click(target) }
  for target in [role(:tab, "Mabel"), "Move the dancer left"] { other.click(target) }
  for key in ["end", "z"] { tab.press_in("Name", key) }
  tab.press("escape")
  expect [tab, other].all(each_tab => names(each_tab) == "Gus Rita Mabelz Otis")
}

test "whoever is left chosen still is after starting over, and after an Undo" {
  set_time_limit(120s)
  tab = open_lot()
  tab.click(role(:tab, "Dot"))
  for _ in 0..2 { tab.press("q") }
  for target in [role(:tab, "Mabel"), remove] { tab.click(target) }
  expect chosen(tab) == "Otis"
  tab.click("Start over")
  expect chosen(tab) == "Otis"
  for target in [role(:tab, "Dot"), remove] { tab.click(target) }
  expect chosen(tab) == "Mabel"
  for key in ["f8", "enter"] { tab.press(key) }
  expect names(tab) == "Gus Rita Otis Mabel Dot" and chosen(tab) == "Mabel"
}

test "Rita stays chosen after starting over, though she came back in the place that Gus had left" {
  set_time_limit(120s)
  tab = open_lot()
  for key in "e e e e n e e e".split(' ') { tab.press(key) }
  for button in [remove, remove, add, add] { tab.click(button) }
  expect names(tab) == "Otis Mabel Dot Gus Rita" and chosen(tab) == "Rita"
  tab.click("Start over")
  expect chosen(tab) == "Rita"
}

test "adding nobody, to a row that another tab has just filled, leaves the choice alone" {
  tab = open_lot()
  save_row(tab, Lineup(7), is_heard: false)
  tab.click(add)
  expect tab.count(role(:tab)) == 7 and chosen(tab) == "Gus"
}

type Change =
  | choose_last
  | add
  | remove
  | start_over
  | undo
  | add_elsewhere
  | remove_elsewhere
  | send_to_the_end_elsewhere(Id)

fn change_elsewhere(tab: BrowserTab, make_change: fn(edit Lineup)) {
  var lineup = saved_row(tab) else Lineup(5)
  make_change(edit lineup)
  save_row(tab, lineup)
}

// A button that has the focus shows its label in a tooltip too.
fn press_if_enabled(tab: BrowserTab, label: Str) {
  button = role(:button, label)
  if tab.is_enabled(button) { tab.press_in(button, "enter") }
}

fn make(tab: BrowserTab, change: Change) {
  match change {
    :choose_last => tab.press_in(role(:tab, chosen(tab)), "end")
    :add => press_if_enabled(tab, add)
    :remove => press_if_enabled(tab, remove)
    :start_over => press_if_enabled(tab, "Start over")
    :undo => if tab.count("Undo") > 0 {
      for key in ["f8", "enter"] { tab.press(key) }
    }
    :add_elsewhere => change_elsewhere(tab, (edit lineup) => lineup.add())
    :remove_elsewhere => change_elsewhere(tab, (edit lineup) => lineup.remove_last())
    :send_to_the_end_elsewhere(id) => change_elsewhere(tab, (edit lineup) => {
      for _ in 0..6 { lineup.move(id, :right) }
    })
  }
}

const changes: List<Change> = [
  :choose_last, :add, :add, :remove, :remove, :start_over, :undo, :add_elsewhere, :remove_elsewhere,
  :send_to_the_end_elsewhere(0), :send_to_the_end_elsewhere(1), :send_to_the_end_elsewhere(2),
]

// This knows the dancers only by the names on their tabs. A page is slow to open, so it takes a few
// long walks.
test "whatever any tab does to the row, the choice stays until I choose or add, or its dancer leaves" {
  set_time_limit(3m)
  tab = open_lot()
  var rng = random.new(each(0..10))
  for _ in 0..60 {
    change = changes[rng.below(changes.size)]
    (before, size) = (chosen(tab), tab.count(role(:tab)))
    make(tab, change)
    row = tab.texts(role(:tab))
    is_my_choice = change == :choose_last or (change == :add and row.size > size)
    expect chosen(tab)
      == (if row.has(before) and not is_my_choice { before } else { row[row.size - 1] })
  }

  tab.press("b")
  belted = saved_row(tab)?.members.filter(member => member.settings.belt > 0) else []
  expect belted.map(member => member.name) == [chosen(tab)]
}

test "a second Gus leaves at starting over, and Dot stays chosen when Undo brings him back" {
  set_time_limit(120s)
  tab = open_lot()
  rename(tab, "Gustav")
  tab.click(add)
  expect chosen(tab) == "Gus" and readings(tab)[0] == "60%"
  expect saved_row(tab)?.members[5].color == :orange
  tab.click("Start over")
  expect names(tab) == "Gus Rita Otis Mabel Dot" and chosen(tab) == "Dot"
  tab.click("Undo")
  expect names(tab) == "Gustav Rita Otis Mabel Dot Gus" and chosen(tab) == "Dot"
}
