part of lot

// What holds partway through each of the three loops in Lot.tick.

// The dancers before `next` have moved, and the rest are as they were.
spec fn have_moved(before: Lot, now: Lot, events: [Event], next: Int) -> Bool {
  now.dancers.size == before.dancers.size
    and next <= now.dancers.size
    and (every event in events { event is :whipped_straight(_) })
    and (every seat in 0..next { has_moved(before, now, seat) })
    and (every seat in max(next, 0)..now.dancers.size {
      identical(now.dancers[seat], before.dancers[seat])
    })
    and (every seat in max(next, 0)..seat_count {
      now.waves.by_seat[seat] == before.waves.by_seat[seat]
    })
}

spec fn has_moved(before: Lot, now: Lot, seat: Seat) -> Bool {
  is_up = is_waving(now.dancers, seat)
  age = if is_up { min(ticks_up(before.waves, seat) + 1, oldest) } else { -1 }
  seat < before.dancers.size
    and seat < now.dancers.size
    and has_ticked(before.dancers[seat], now.dancers[seat])
    and now.dancers[seat].settings == before.dancers[seat].settings
    and ticks_busy(now.dancers[seat]) == max(ticks_busy(before.dancers[seat]) - 1, 0)
    and now.dancers[seat].waiting_hello == wait_after_tick(before.dancers[seat])
    and ticks_up(now.waves, seat) == age
    and every from in 0..seat_count {
      has_answered(now.waves, from, seat) == (is_up and has_answered(before.waves, from, seat))
    }
}

// Looking changes nothing that anyone looks at.
spec fn looks_the_same(before: Lot, moved: Lot, now: Lot) -> Bool {
  now.dancers.size == before.dancers.size
    and now.dancers.size == moved.dancers.size
    and (every seat in 0..seat_count { ticks_up(now.waves, seat) == ticks_up(moved.waves, seat) })
    and every seat in 0..now.dancers.size {
      has_ticked(before.dancers[seat], now.dancers[seat])
        and now.dancers[seat].settings == moved.dancers[seat].settings
        and now.dancers[seat].raised_arm == moved.dancers[seat].raised_arm
    }
}

// The dancers before `next` have given the replies that are due, and the waves have a note of them.
spec fn have_replied(before: Lot, moved: Lot, now: Lot, events: [Event], next: Int) -> Bool {
  every from in 0..seat_count {
    every to in 0..seat_count {
      is_given = has_reply(events, from, to)
      is_given == (from < next and is_reply_due(before, moved, from, to))
        and has_answered(now.waves, from, to) == (is_given or has_answered(moved.waves, from, to))
    }
  }
}

// Those who have replied are waving, and nobody else's mood has changed.
spec fn have_begun_waving(moved: Lot, now: Lot, events: [Event], next: Int) -> Bool {
  now.dancers.size == moved.dancers.size
    and not has_any_hello(events)
    and every seat in 0..now.dancers.size {
      (count, mood) = (replies_from(events, seat), now.dancers[seat].mood)
      waiting = now.dancers[seat].waiting_hello
      waiting == moved.dancers[seat].waiting_hello
        and ((count == 0 and mood == moved.dancers[seat].mood)
          or (seat < next and count == 1 and mood == :greeting(greeting_ticks) and waiting is none))
    }
}

// The dancers before `next` have said the hellos that are due, and any of those has ended the
// rests.
spec fn have_said_hello(before: Lot, moved: Lot, now: Lot, events: [Event], next: Int) -> Bool {
  now.dancers.size == moved.dancers.size and every seat in 0..now.dancers.size {
    (was, dancer) = (moved.dancers[seat], now.dancers[seat])
    (count, is_said) = (replies_from(events, seat), has_hello(events, seat))
    is_said == (seat < next and is_hello_due(before, moved, seat))
      and dancer.waiting_hello == (if is_said { none } else { was.waiting_hello })
      and (count == 0 or (count == 1 and was.waiting_hello is none))
      and if is_said or count == 1 {
        dancer.mood == :greeting(greeting_ticks)
      } else if has_any_hello(events) {
        is_perked_up(was, dancer)
      } else {
        dancer.mood == was.mood
      }
  }
}
