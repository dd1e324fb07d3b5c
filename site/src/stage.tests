import test_tabs { BrowserTab, css, role, wait }
import ./helpers { open_lot }

with test_tabs

// Gus and Rita stand alone, face to face and at full fan, and Gus is chosen.
fn open_pair() -> BrowserTab {
  tab = open_lot()
  tab.press("p")
  for _ in 0..3 { tab.click("Remove the last dancer") }
  for name in ["Rita", "Gus"] {
    tab.click(role(:tab, name))
    tab.type("Fan", "100")
  }

  tab.click("Resume")
  wait(2s)
  tab
}

fn is_waving(tab: BrowserTab) -> Bool { tab.texts(css(".gauge dd"))[0] == "Waving" }

// A hello lasts two and a quarter seconds, so a second one is over within five and a half.
test "three presses during a hello earn one more hello" {
  set_time_limit(120s)
  tab = open_pair()
  tab.click(css(".hello"))
  wait(1s)
  expect tab.texts(css(".tally")) == ["1 wave returned, 0 by mistake"]
  for _ in 0..3 { tab.click(css(".hello")) }
  wait(3s)
  expect is_waving(tab)
  wait(2s)
  expect not is_waving(tab)
}
