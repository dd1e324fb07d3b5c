// Who is waving, and who has waved back. Dancers are known by their seats, which count from the
// left. A wave lasts for as long as an arm stays up, whether or not the dancer means it.
import ./anatomy { Side }

pub const seat_count = 7

// It takes this many ticks to notice a wave from the next seat, and twice as many from any other.
pub const ticks_to_notice = 56

// By this age the whole row has noticed a wave, so it stops counting.
pub const oldest = 2 * ticks_to_notice

// A wave gets old enough to be noticed from anywhere in the row.
claim every seat: Seat {
  every waver: Seat { time_to_notice(seat, waver) <= oldest }
}

pub type Age = Int where 0 <= it <= oldest
pub type Seat = Int where 0 <= it < seat_count

// How many ticks old a wave has to be before `seat` notices it.
pub fn time_to_notice(seat: Seat, waver: Seat) -> Int {
  ticks_to_notice * min((waver - seat).abs(), 2)
}

// Where the dancer in `seat` stands once those in `a` and `b` have changed places.
pub fn after_swap(seat: Seat, a: Seat, b: Seat) -> Seat {
  claim (result == a) == (seat == b) and (result == b) == (seat == a)
  claim seat == a or seat == b or result == seat

  if seat == a { b } else if seat == b { a } else { seat }
}

pub type Wave { pub readonly age: Age, pub readonly answered_by: List<Seat> }
  // Nobody answers the same wave twice.
  claim every later in 0..@answered_by.size {
    every earlier in 0..later { @answered_by[earlier] != @answered_by[later] }
  }

pub type Waves { pub readonly by_seat: [Wave?; seat_count] }

pub fn Waves.new() -> Waves { Waves { by_seat: [none; seat_count] } }

// Whether `seat` has answered the wave that `waver` has up now.
pub spec fn has_answered(waves: Waves, seat: Seat, waver: Seat) -> Bool {
  waves.by_seat[waver] is some(wave) and wave.answered_by.has(seat)
}

// The age of the wave that `waver` has up now, or -1 if it has none.
pub spec fn ticks_up(waves: Waves, waver: Seat) -> Int { waves.by_seat[waver]?.age else -1 }

// Call this for each seat at every tick.
pub fn Waves.observe(edit self, seat: Seat, is_arm_up: Bool) {
  claim (@by_seat[seat] is not none) == is_arm_up

  // A wave remembers its answers for as long as it lasts, and a new one has none.
  claim if @by_seat[seat] is some(wave) {
    match old @by_seat[seat] {
      some(before) =>
        wave.answered_by == before.answered_by and wave.age == min(before.age + 1, oldest)
      none => wave.answered_by.is_empty() and wave.age == 0
    }
  }

  claim every other in 0..seat_count { other == seat or @by_seat[other] == old @by_seat[other] }

  if not is_arm_up {
    @by_seat[seat] = none
  } else if edit @by_seat[seat] is some(wave) {
    wave.age = min(wave.age + 1, oldest)
  } else {
    @by_seat[seat] = Wave { age: 0, answered_by: [] }
  }
}

// Two dancers change places. Each takes along its wave, and the answers that it has given.
pub fn Waves.swap(edit self, a: Seat, b: Seat) {
  claim every waver: Seat {
    ticks_up(self, after_swap(waver, a, b)) == ticks_up(old self, waver)
  }

  claim every waver: Seat {
    every seat: Seat {
      has_answered(self, after_swap(seat, a, b), after_swap(waver, a, b))
        == has_answered(old self, seat, waver)
    }
  }

  @by_seat.swap(a, b)
  for edit found in @by_seat {
    if edit found is some(wave) {
      wave.answered_by = wave.answered_by.map(seat => after_swap(seat, a, b))
    }
  }
}

// Whether `other` is waving in front of `seat`, with nobody else waving in between.
spec fn is_nearest(waves: Waves, seat: Seat, facing: Side, other: Seat) -> Bool {
  waves.by_seat[other] is not none and match facing {
    :left => other < seat and (every between in other + 1..seat { waves.by_seat[between] is none })
    :right => seat < other and (every between in seat + 1..other { waves.by_seat[between] is none })
  }
}

// Whether `seat` has had time to notice a wave from `other`, and has yet to answer it.
spec fn is_owed(waves: Waves, seat: Seat, other: Seat) -> Bool {
  waves.by_seat[other] is some(wave)
    and not wave.answered_by.has(seat)
    and wave.age >= time_to_notice(seat, other)
}

fn Waves.nearest(self, seat: Seat, facing: Side) -> Seat? {
  if facing == :left {
    for other in reverse 0..seat {
      if @by_seat[other] is not none { return other }
    }
  } else {
    for other in seat + 1..seat_count {
      if @by_seat[other] is not none { return other }
    }
  }

  none
}

// Has a dancer look ahead, and returns whose wave it answers, if anyone's. A wave that it has
// already answered still hides those that are further off.
pub fn Waves.answer(edit self, seat: Seat, facing: Side) -> Seat? {
  claim every other in 0..seat_count {
    (result == other)
      == (is_nearest(old self, seat, facing, other) and is_owed(old self, seat, other))
  }

  // The answer is written on that wave, and nothing else changes.
  claim if result is some(waver) {
    old @by_seat[waver] is some(before)
      and @by_seat[waver] is some(after)
      and after.answered_by == before.answered_by + [seat]
      and after.age == before.age
  }

  claim every other in 0..seat_count { result == other or @by_seat[other] == old @by_seat[other] }

  waver = try @nearest(seat, facing)
  edit wave = @by_seat[waver] else return none
  if wave.age < time_to_notice(seat, waver) or wave.answered_by.has(seat) { return none }
  wave.answered_by.push(seat)
  waver
}
