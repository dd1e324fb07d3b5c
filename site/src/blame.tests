// Whom the page blames for a reply.
import json
import test_tabs { BrowserTab, css, role, wait }
import ./cast { Lineup }
import ./helpers { open_lot, point_at }
import ./rules/anatomy { Side }
import ./rules/settings { Settings }

with test_tabs

// The first few regulars stand alone at full fan, and Gus is chosen.
fn open_facing(facings: [Side]) -> BrowserTab {
  var lineup = Lineup(facings.size)
  for id, facing in facings {
    lineup.change(id, (edit member) => member.settings = Settings { fan: 100, facing })
  }

  tab = open_lot()
  tab.store(:local, "lineup", json.encode(lineup))
  tab.reload()
  wait(3s)
  tab
}

// The waves returned, and how many of those were mistakes.
fn tally(tab: BrowserTab) -> (Int, Int) {
  counts = tab.texts(css(".tally"))[0].split(' ').list().filter_map(word => word.to_int())
  (counts[0], counts[1])
}

test "a reply to a wrist that I'm still holding up is my doing, though Gus has greeted since" {
  set_time_limit(3m)
  tab = open_facing([:right, :left, :right])
  point_at(tab, 0, -105.0, -250.0, seats: 3)
  tab.pointer_down()
  point_at(tab, 0, -30.0, -480.0, seats: 3)
  wait(15s)
  (replies, mistakes) = tally(tab)
  for key in ["n", "n", "t"] { tab.press(key) }
  wait(1s)
  expect tab.is_visible("Otis waved back at Gus, but that was your doing.")
  expect tally(tab) == (replies + 1, mistakes + 1)

  // With the other fans off, only Otis could answer, and only that arm.
  for name in ["Gus", "Rita"] {
    tab.press_in(role(:tab, name), "enter")
    for _ in 0..10 { tab.press("d") }
  }

  wait(12s)
  expect tally(tab) == (replies + 1, mistakes + 1)
}

test "a reply to a hello is no mistake, when I'm holding nothing" {
  set_time_limit(120s)
  tab = open_facing([:right, :left])
  tab.click("Wave hello")
  wait(3s)
  expect tally(tab) == (1, 0) and tab.is_visible("No misunderstandings yet.")
}
