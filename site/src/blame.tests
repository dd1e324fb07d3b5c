// Whom the page blames for a reply.
import test_tabs { BrowserTab, role, wait }
import ./helpers { open_row, point_at, tally }

with test_tabs

// The waves returned, and how many of those were mistakes.
fn tally_counts(tab: BrowserTab) -> (Int, Int) {
  counts = tally(tab).split(' ').list().filter_map(word => word.to_int())
  (counts[0], counts[1])
}

test "a reply to a wrist that I'm still holding up is my doing, though Gus has greeted since" {
  set_time_limit(3m)
  tab = open_row([100, 100, 100], facings: [:right, :left, :right])
  point_at(tab, 0, -105.0, -250.0, seats: 3)
  tab.pointer_down()
  point_at(tab, 0, -30.0, -480.0, seats: 3)
  wait(15s)
  (replies, mistakes) = tally_counts(tab)
  for key in ["n", "n", "t"] { tab.press(key) }
  wait(1s)
  expect tab.is_visible("Otis waved back at Gus, but that was your doing.")
  expect tally_counts(tab) == (replies + 1, mistakes + 1)

  // With the other fans off, only Otis could answer, and only that arm.
  for name in ["Gus", "Rita"] {
    tab.press_in(role(:tab, name), "enter")
    for _ in 0..10 { tab.press("d") }
  }

  wait(12s)
  expect tally_counts(tab) == (replies + 1, mistakes + 1)
}

test "a reply to a hello is no mistake, when I'm holding nothing" {
  set_time_limit(120s)
  tab = open_row([100, 100])
  tab.click("Wave hello")
  wait(3s)
  expect tally_counts(tab) == (1, 0) and tab.is_visible("No misunderstandings yet.")
}
