import ../rules/settings { Settings }

test "a dancer's face follows what's happening to it" {
  var dancer = Dancer(Settings { fan: 100 }, 1)
  expect expression(dancer) == :woozy
  for _ in 0..600 { dancer.tick() }
  expect expression(dancer) == :grinning
  dancer.greet()
  expect expression(dancer) == :delighted
  dancer.settings.belt = 100
  expect expression(dancer) == :squeezed
  dancer.settings.fan = 0
  expect expression(dancer) == :asleep
}
