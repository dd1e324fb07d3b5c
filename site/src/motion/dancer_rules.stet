part of dancer

// The rules that the claims on Dancer and Lot name. They look like the code on purpose, and mustn't
// be merged with it.

// How many ticks it is until a dancer has finished waving, and has had five seconds' rest.
pub spec fn ticks_busy(dancer: Dancer) -> Int {
  match dancer.mood {
    :idle => 0
    :greeting(left) => left + 5 * ticks_per_second
    :resting(left) => left
  }
}

// How long a waiting hello may still wait, once another tick has gone by.
pub spec fn wait_after_tick(dancer: Dancer) -> Int? { max((try dancer.waiting_hello) - 1, 0) }

// Nothing about a dancer has changed, but for its mood, the hands on it and the seat that was
// asked.
pub spec fn carries_on(before: Dancer, after: Dancer) -> Bool {
  identical(after, Dancer {
    ..before,
    mood: after.mood,
    grips: after.grips,
    leads: after.leads,
    asked_seat: after.asked_seat,
  })
}

pub spec fn is_clipped(dancer: Dancer, neck: Neck) -> Bool {
  any clip in dancer.settings.rig.clips { clip.neck == neck }
}

// A hand squeezes harder at each tick, until it's a full pinch, and never slips.
pub spec fn hands_squeeze(before: Dancer, after: Dancer) -> Bool {
  after.grips.size == before.grips.size and every i, grip in before.grips {
    after.grips[i].pointer == grip.pointer
      and after.grips[i].neck == grip.neck
      and after.grips[i].tightness == min(grip.tightness + squeeze_per_tick, 100)
  }
}

// No air crosses a hand that's fully closed, a clip, a kink, a tight belt or a fold.
pub spec fn pinches_block(before: Dancer, after: Dancer) -> Bool {
  every neck in 1..cell_count {
    is_shut = (any grip in after.grips { grip.neck == neck and grip.tightness == 100 })
      or is_clipped(before, neck)
      or before.kinks.has(neck)
      or (neck == waist and before.settings.belt == 100)
      or before.tube.fold == neck
    not is_shut or past(after.tube.air, neck) == past(before.tube.air, neck)
  }
}

// No air comes in while the fan is off, and it leaves only through openings.
pub spec fn is_airtight(before: Dancer, after: Dancer) -> Bool {
  (was, now) = (before.tube.air, after.tube.air)
  now.blown_in >= was.blown_in
    and (before.settings.fan > 0 or now.blown_in == was.blown_in)
    and every cell in 0..cell_count {
      now.let_out[cell] == was.let_out[cell]
        or (now.let_out[cell] > was.let_out[cell] and is_opening(cell, before.settings))
    }
}

// The fan does blow, and harder for a dancer who's waving, and the openings do let air out.
pub spec fn air_flows(before: Dancer, after: Dancer) -> Bool {
  (was, now) = (before.tube.air, after.tube.air)
  push = push_of_fan(before.settings, before.mood is :greeting(_))
  (was.cells[0] >= push or now.blown_in > was.blown_in)
    and (was.cells[0] > push or now.let_out[0] == was.let_out[0])
    and every cell in 1..cell_count {
      not is_opening(cell, before.settings)
        or now.cells[cell] == 0
        or now.let_out[cell] > was.let_out[cell]
    }
}

// All that one tick has to do to a dancer, apart from its mood.
pub spec fn has_ticked(before: Dancer, after: Dancer) -> Bool {
  opaque

  after.settings == before.settings
    and hands_squeeze(before, after)
    and pinches_block(before, after)
    and (every joint in after.kinks { is_below_a_pull(joint, after.grips, after.strings()) })
    and (every joint: Neck {
      after.kinks.has(joint)
        == is_buckled(joint, after.body, after.grips, after.strings(), before.kinks.has(joint))
    })
    and is_airtight(before, after)
    and air_flows(before, after)
    and fold.is_fair_move(before.tube.fold, after.tube.fold, after.tube.air.cells)
    and arms.is_wave_right(
      before.raised_arm,
      after.raised_arm,
      after.body,
      after.grips,
      after.strings(),
    )
    and arms.is_blame_right(
      before.raised_arm, after.raised_arm, after.body, after.grips, before.mood,
    )
}
