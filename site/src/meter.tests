import ./rules/settings { Settings }

fn settled(settings: Settings) -> (Reading, Dancer) {
  var dancer = Dancer(settings, 1), meter = Meter()
  for _ in 0..1200 {
    dancer.tick()
    meter.watch(dancer)
  }

  (meter.reading, dancer)
}

// The four cells below the belt reach the fan's 18,000 each, and 72,000 is 360 liters.
test "a tight belt stops both flows, and holds what's below it" {
  expect settled(Settings { belt: 100 }).0 == Reading { activity: "Pinched", held: 360 }
}

// The fan adds a 44th of what the first cell lacks of 30,000, and does so 480 times a second.
test "a standing dancer lets out as much as its fan blows in" {
  (reading, dancer) = settled(Settings { fan: 100 })
  expect reading.activity == "Standing" and reading.coming_in == reading.going_out
  expect (reading.coming_in - (30_000 - dancer.tube.air.cells[0]) * 480 / 44 / 200).abs() <= 3
}

expect settled(Settings { fan: 0 }).0 == Reading { activity: "Asleep" }
expect settled(Settings { fan: 20 }).0.activity == "Folded"
