// The dancers in these seats have had an arm up for long enough that the whole row has noticed.
fn waving(seats: [Seat], ticks: Int = 2 * ticks_to_notice) -> Waves {
  var waves = Waves()
  for _ in 0..=ticks {
    for seat in seats { waves.observe(seat, true) }
  }

  waves
}

test "a dancer answers the nearest wave ahead, and ignores a nearer one behind" {
  var waves = waving([0, 1, 4, 6])
  expect waves.answer(3, :left) == 1
  expect waves.answer(2, :right) == 4
}

test "nobody answers their own wave, or one from beyond the end of the row" {
  var waves = waving([0, 6])
  expect waves.answer(0, :left) is none
  expect waves.answer(6, :right) is none
}

test "one wave earns one reply from each neighbor" {
  var waves = waving([3])
  expect waves.answer(2, :right) == 3
  expect waves.answer(4, :left) == 3
  waves.observe(3, true)
  expect waves.answer(2, :right) is none
  expect waves.answer(4, :left) is none
}

test "a wave that has been answered hides the one behind it, until it ends" {
  var waves = waving([1, 2])
  expect waves.answer(0, :right) == 1
  expect waves.answer(0, :right) is none
  waves.observe(1, false)
  expect waves.answer(0, :right) == 2
}

test "an arm that comes down and goes up again is a new wave" {
  var waves = waving([1])
  expect waves.answer(0, :right) == 1
  waves.observe(1, false)
  for _ in 0..=ticks_to_notice { waves.observe(1, true) }
  expect waves.answer(0, :right) == 1
}

test "a wave takes twice as long to notice from anywhere but next door" {
  seat = each(2..seat_count)
  var waves = waving([0], ticks: 2 * ticks_to_notice - 1)
  expect waves.answer(1, :left) == 0
  expect waves.answer(seat, :left) is none
  waves.observe(0, true)
  expect waves.answer(seat, :left) == 0
}
