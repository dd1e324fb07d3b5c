// The row of dancers, and what passes between them.
import ../rules/air { Percent }
import ../rules/anatomy { Neck }
import ../rules/settings { Settings }
import ../rules/waves { Seat, Waves, has_answered, oldest, seat_count, ticks_to_notice, ticks_up }
import ./body { tick_seconds }
import ./dancer { Dancer, Grip, greeting_ticks, has_ticked, ticks_busy }
import ./vector { Vector }

part proofs/lot

pub const seat_width = 230.0

// Why an arm was really up.
pub type Cause = flailing | held | greeting

pub data Reply { from: Seat, to: Seat, cause: Cause }
pub type Event = replied(Reply) | whipped_straight(Seat)

pub type Lot { pub readonly dancers: List<Dancer>, pub readonly seconds: F64 = 0.0, waves: Waves }
  claim @dancers.size <= seat_count
  // There's a wave on the books for each dancer who has an arm up, and for nobody else.
  claim every seat in 0..seat_count {
    (@waves.by_seat[seat] is not none) == is_waving(@dancers, seat)
  }
  // Whatever is done to the row, an answer is remembered for as long as the wave lasts.
  claim every method {
    every waver in 0..seat_count {
      every seat in 0..seat_count {
        if has_answered(old @waves, seat, waver) and is_waving(@dancers, waver) {
          has_answered(@waves, seat, waver)
        }
      }
    }
  }
  // Only time moves the air, the folds and the arms, or makes a wave older.
  claim every method except [tick] {
    every seat in 0..min(@dancers.size, old @dancers.size) {
      @dancers[seat].tube == old @dancers[seat].tube
        and @dancers[seat].kink == old @dancers[seat].kink
        and @dancers[seat].raised_arm == old @dancers[seat].raised_arm
        and @waves.by_seat[seat] == old @waves.by_seat[seat]
    }
  }
  // A hand keeps its hold until it lets go, and settings stay as they're set.
  claim every method except [grab, release, tick] {
    every seat in 0..min(@dancers.size, old @dancers.size) {
      holds(@dancers[seat].grips) == holds(old @dancers[seat].grips)
    }
  }
  claim every method except [adjust] {
    every seat in 0..min(@dancers.size, old @dancers.size) {
      @dancers[seat].settings == old @dancers[seat].settings
    }
  }
  // Only a hello or a grab cuts a rest short.
  claim every method except [greet, grab, perk_up, tick] {
    every seat in 0..min(@dancers.size, old @dancers.size) {
      @dancers[seat].mood == old @dancers[seat].mood
    }
  }
  claim every method except [add, remove_last] { @dancers.size == old @dancers.size }

// Which pointer holds which neck, and how tightly.
spec fn holds(grips: [Grip]) -> [(Int, Neck, Percent)] {
  grips.map(grip => (grip.pointer, grip.neck, grip.tightness))
}

spec fn without(grips: [Grip], pointer: Int) -> [Grip] {
  grips.filter(grip => grip.pointer != pointer)
}

// A rest is over, and a wave goes on.
spec fn is_perked_up(before: Dancer, after: Dancer) -> Bool {
  after.mood == (if before.mood is :resting(_) { :idle } else { before.mood })
}

spec fn is_waving(dancers: [Dancer], seat: Int) -> Bool {
  0 <= seat < dancers.size and dancers[seat].raised_arm is not none
}

pub fn Lot.new() -> Lot { Lot { dancers: [], waves: Waves() } }

// Where the mouth of a seat's fan is. The first one is at the origin.
pub fn position(seat: Int) -> Vector { Vector { x: F64(seat) * seat_width } }

pub fn Lot.add(edit self, settings: Settings, seed: Int) {
  if @dancers.size < seat_count { @dancers.push(Dancer(settings, seed)) }
}

// Takes away the dancer on the right, and its wave with it.
pub fn Lot.remove_last(edit self) {
  if @dancers.pop() is not none { @waves.observe(@dancers.size, false) }
}

pub fn Lot.adjust(edit self, seat: Seat, settings: Settings) {
  claim every other, dancer in @dancers {
    dancer.settings == (if other == seat { settings } else { old @dancers[other].settings })
  }

  @dancers[seat].settings = settings
}

// Has a dancer say hello unprompted. Returns false if its fan is off, or it's already waving.
pub fn Lot.greet(edit self, seat: Seat) -> ignorable Bool {
  claim result
    == (old @dancers[seat].settings.fan > 0 and old @dancers[seat].mood is not :greeting(_))
  claim every other, dancer in @dancers {
    if not result {
      dancer.mood == old @dancers[other].mood
    } else if other == seat {
      dancer.mood == :greeting(greeting_ticks)
    } else {
      is_perked_up(old @dancers[other], dancer)
    }
  }

  if not @dancers[seat].can_greet() { return false }
  @perk_up()
  @dancers[seat].greet()
  true
}

// When a person joins in, nobody is too out of breath to answer.
fn Lot.perk_up(edit self) {
  claim every seat, dancer in @dancers { is_perked_up(old @dancers[seat], dancer) }

  for edit dancer in @dancers { dancer.perk_up() }
}

pub fn Lot.grab(edit self, pointer: Int, seat: Seat, neck: Neck, at: Vector) {
  claim every other, dancer in @dancers { is_perked_up(old @dancers[other], dancer) }

  // The pointer now holds this neck and no other, and every other hand keeps its hold.
  claim every other, dancer in @dancers {
    kept = holds(without(old @dancers[other].grips, pointer))
    holds(dancer.grips) == (if other == seat { kept + [(pointer, neck, 0)] } else { kept })
  }

  @release(pointer)
  @perk_up()
  @dancers[seat].grips.push(Grip { pointer, neck, at: at - position(seat) })
}

pub fn Lot.drag(edit self, pointer: Int, to: Vector) {
  for seat in 0..@dancers.size {
    for edit grip in @dancers[seat].grips {
      if grip.pointer == pointer { grip.at = to - position(seat) }
    }
  }
}

pub fn Lot.release(edit self, pointer: Int) {
  claim every seat, dancer in @dancers {
    holds(dancer.grips) == holds(without(old @dancers[seat].grips, pointer))
  }

  for edit dancer in @dancers { dancer.grips.retain(grip => grip.pointer != pointer) }
}

spec fn has_reply(events: [Event], from: Int, to: Int) -> Bool {
  any event in events {
    event is :replied(reply) and reply.from == from and reply.to == to
  }
}

spec fn replies_from(events: [Event], seat: Int) -> Int {
  events.count(event => event is :replied(reply) and reply.from == seat)
}

// Whether `waver` has the nearest raised arm in the direction that `seat` faces.
spec fn is_nearest_ahead(dancers: [Dancer], seat: Seat, waver: Seat) -> Bool {
  (left, right) = (min(seat, waver), max(seat, waver))
  seat < dancers.size
    and waver != seat
    and is_waving(dancers, waver)
    and (dancers[seat].settings.facing == :left) == (waver < seat)
    and every between in left + 1..right { not is_waving(dancers, between) }
}

// Whether `seat` owes `waver` a reply, in the tick that leads from one row to the other.
spec fn is_reply_due(before: Lot, after: Lot, seat: Seat, waver: Seat) -> Bool {
  is_nearest_ahead(after.dancers, seat, waver)
    and seat < before.dancers.size
    and before.dancers[seat].settings.fan > 0
    and ticks_busy(before.dancers[seat]) <= 1
    and ticks_up(after.waves, waver) >= ticks_to_notice * min((waver - seat).abs(), 2)
    and not has_answered(before.waves, seat, waver)
}

// Nobody misses a hello for being far away: from any seat, it's noticed before it's half over.
claim every seat: Seat {
  every waver: Seat { waves.time_to_notice(seat, waver) < greeting_ticks / 2 }
}

// Every dancer moves before any of them looks, so that they all see the same row.
pub fn Lot.tick(edit self) -> List<Event> {
  claim @dancers.size == old @dancers.size
  claim every seat in 0..@dancers.size { has_ticked(old @dancers[seat], @dancers[seat]) }

  // Every reply that's due is given, and no other.
  claim every seat in 0..seat_count {
    every waver in 0..seat_count {
      has_reply(result, seat, waver) == is_reply_due(old self, self, seat, waver)
    }
  }

  // A wave's answers are the replies that it has had, so one that's given now is never due again.
  claim every seat in 0..seat_count {
    every waver in 0..seat_count {
      has_answered(@waves, seat, waver)
        == (has_reply(result, seat, waver)
          or (has_answered(old @waves, seat, waver) and is_waving(@dancers, waver)))
    }
  }

  // A wave grows older, so a reply does fall due.
  claim every waver in 0..seat_count {
    if is_waving(@dancers, waver) {
      ticks_up(@waves, waver) == min(ticks_up(old @waves, waver) + 1, oldest)
    }
  }

  // A dancer replies once at most, and then starts to wave. Any other gets on with its wave or its
  // rest.
  claim every seat in 0..@dancers.size {
    match replies_from(result, seat) {
      0 => ticks_busy(@dancers[seat]) == max(ticks_busy(old @dancers[seat]) - 1, 0)
      1 => @dancers[seat].mood == :greeting(greeting_ticks)
      else => false
    }
  }

  @seconds += tick_seconds
  var events = List<Event>()
  for seat in 0..@dancers.size {
    invariant have_moved(old self, self, events, seat)

    was_folded = @dancers[seat].tube.fold is not none
    @dancers[seat].tick()
    if was_folded and @dancers[seat].tube.fold is none { events.push(:whipped_straight(seat)) }
    @waves.observe(seat, @dancers[seat].raised_arm is not none)
  }

  spec moved = self
  for seat in 0..@dancers.size {
    invariant looks_the_same(old self, moved, self)
    invariant have_replied(old self, moved, self, events, seat)
    invariant have_begun_waving(moved, self, events, seat)

    if not @dancers[seat].can_answer() { continue }
    waver = @waves.answer(seat, @dancers[seat].settings.facing) else continue
    @dancers[seat].greet()
    events.push(:replied(Reply { from: seat, to: waver, cause: cause_of_wave(@dancers[waver]) }))
  }

  events
}

fn cause_of_wave(dancer: Dancer) -> Cause {
  if dancer.means_it { :greeting } else if dancer.has_arm_held_up() { :held } else { :flailing }
}
