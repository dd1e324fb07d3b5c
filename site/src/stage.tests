import test_tabs { BrowserTab, css, role, wait }
import ./helpers { activity, chosen, has_bubble, open_row, tally }

with test_tabs

fn is_waving(tab: BrowserTab) -> Bool { activity(tab) == "Waving" }

// A hello lasts two and a quarter seconds, so a second one is over within five and a half.
test "three presses during a hello earn one more hello" {
  set_time_limit(120s)
  tab = open_row([100, 100])
  tab.click(css(".hello"))
  wait(1s)
  expect tally(tab) == "1 wave returned, 0 by mistake"
  for _ in 0..3 { tab.click(css(".hello")) }
  wait(3s)
  expect is_waving(tab)
  wait(2s)
  expect not is_waving(tab)
}

fn is_waiting(tab: BrowserTab) -> Bool {
  is_shown = tab.name_of(css(".hello")) == "Hello waiting"
  expect is_shown or tab.name_of(css(".hello")) == "Wave hello"
  expect tab.has_text(css(".knobs [role=status]"), "has a hello waiting.") == is_shown
  is_shown
}

test "the button shows its own dancer's waiting hello at once, until that's said" {
  set_time_limit(120s)
  tab = open_row([100, 100])
  tab.press("w")
  expect not is_waiting(tab)
  tab.press("w")
  expect is_waiting(tab)
  tab.press("n")
  expect not is_waiting(tab)
  wait(2s)
  tab.press("n")
  expect is_waiting(tab)

  // It's said while Rita is chosen, and has a bubble like any other hello.
  tab.press("n")
  tab.click("Show the air")
  wait(1500ms)
  expect has_bubble(tab, seats: 2)
  tab.press("n")
  expect is_waving(tab) and not is_waiting(tab)
}

// No frame goes by between the two steps of each.
test "a waiting hello is dropped by a fan that goes off, by leaving the row and by a reload" {
  set_time_limit(120s)
  tab = open_row([100, 100])
  for key in ["n", "w", "w"] { tab.press(key) }
  expect is_waiting(tab)
  match each("fan", "leave", "reload") {
    "fan" => for fan in ["0", "100"] {
      tab.type("Fan", fan)
      expect not is_waiting(tab)
    }
    "leave" => for button in ["Remove the last dancer", "Add a dancer"] { tab.click(button) }
    else => {
      tab.reload()
      tab.press("n")
    }
  }

  expect chosen(tab) == "Rita" and not is_waiting(tab)

  // With nobody in front of her, she has no other reason to wave.
  tab.click("Right")
  wait(3500ms)
  expect not is_waving(tab)
}
