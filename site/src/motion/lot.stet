// The row of dancers, and what passes between them.
import ../rules/air { Percent }
import ../rules/anatomy { Neck }
import ../rules/rig { End, Spot }
import ../rules/settings { Settings }
import ../rules/waves {
  Seat, Waves, after_swap, has_answered, oldest, seat_count, ticks_to_notice, ticks_up,
}
import ./arms { Cause }
import ./body { tick_seconds }
import ./dancer { Dancer, carries_on, has_ticked, lowering_ticks, ticks_busy, wait_after_tick }
import ./mood { greeting_ticks, resting_ticks }
import ./pulling { Grip, Lead }
import ./tether
import ./vector { Vector }

part proofs/lot

pub const seat_width = 230.0

pub data Reply { from: Seat, to: Seat, cause: Cause }
pub type Event = replied(Reply) | said_waiting_hello(Seat) | whipped_straight(Seat)

pub type Lot { pub readonly dancers: List<Dancer>, pub readonly seconds: F64 = 0.0, waves: Waves }
  claim @dancers.size <= seat_count
  // There's a wave on the books for each dancer who has an arm up, and for nobody else.
  claim every seat in 0..seat_count {
    (@waves.by_seat[seat] is not none) == is_waving(@dancers, seat)
  }
  // The claims that follow go by seat, so `swap` has its own, which follow each dancer to its new
  // one. Whatever is done to the row, an answer is remembered for as long as the wave lasts.
  claim every method except [swap] {
    every waver in 0..seat_count {
      every seat in 0..seat_count {
        if has_answered(old @waves, seat, waver) and is_waving(@dancers, waver) {
          has_answered(@waves, seat, waver)
        }
      }
    }
  }
  // Only time moves the air, the folds and the arms, or makes a wave older.
  claim every method except [swap, tick] {
    every seat in 0..min(@dancers.size, old @dancers.size) {
      @dancers[seat].tube == old @dancers[seat].tube
        and @dancers[seat].kinks == old @dancers[seat].kinks
        and @dancers[seat].raised_arm == old @dancers[seat].raised_arm
        and @waves.by_seat[seat] == old @waves.by_seat[seat]
    }
  }
  // A hand keeps its hold until it lets go, and settings stay as they're set. So do clips and
  // strings, which are among them.
  claim every method except [grab, release, swap, tick] {
    every seat in 0..min(@dancers.size, old @dancers.size) {
      holds(@dancers[seat].grips) == holds(old @dancers[seat].grips)
    }
  }
  claim every method except [adjust, swap] {
    every seat in 0..min(@dancers.size, old @dancers.size) {
      @dancers[seat].settings == old @dancers[seat].settings
    }
  }
  // Only a hello, a grab, a move, or a new clip or string cuts a rest short.
  claim every method except [greet, say_hello, grab, adjust, swap, perk_up, tick] {
    every seat in 0..min(@dancers.size, old @dancers.size) {
      @dancers[seat].mood == old @dancers[seat].mood
    }
  }
  // A hello keeps waiting until it's said, or the fan goes off.
  claim every dancer in @dancers { dancer.waiting_hello is none or dancer.settings.fan > 0 }
  claim every method except [greet, say_hello, swap, tick] {
    every seat in 0..min(@dancers.size, old @dancers.size) {
      @dancers[seat].settings.fan == 0
        or @dancers[seat].waiting_hello == old @dancers[seat].waiting_hello
    }
  }
  claim every method except [add, remove_last] { @dancers.size == old @dancers.size }

// Which pointer holds which neck, and how tightly.
spec fn holds(grips: [Grip]) -> [(Int, Neck, Percent)] {
  grips.map(grip => (grip.pointer, grip.neck, grip.tightness))
}

spec fn without(grips: [Grip], pointer: Int) -> [Grip] {
  grips.filter(grip => grip.pointer != pointer)
}

// A rest is over, and a wave goes on.
spec fn is_perked_up(before: Dancer, after: Dancer) -> Bool {
  after.mood == (if before.mood is :resting(_) { :idle } else { before.mood })
}

spec fn is_waving(dancers: [Dancer], seat: Int) -> Bool {
  0 <= seat < dancers.size and dancers[seat].raised_arm is not none
}

pub fn Lot.new() -> Lot { Lot { dancers: [], waves: Waves() } }

// Where the mouth of a seat's fan is. The first one is at the origin.
pub fn position(seat: Int) -> Vector { Vector { x: F64(seat) * seat_width } }

pub fn Lot.add(edit self, settings: Settings, seed: Int) {
  claim every seat in old @dancers.size..@dancers.size { @dancers[seat].waiting_hello is none }

  if @dancers.size < seat_count { @dancers.push(Dancer(settings, seed)) }
}

// Takes away the dancer on the right, and its wave with it.
pub fn Lot.remove_last(edit self) {
  if @dancers.pop() is not none { @waves.observe(@dancers.size, false) }
}

// Has two dancers change places, out of the hands of anyone who's holding them.
pub fn Lot.swap(edit self, a: Seat, b: Seat) {
  // Everyone carries on, with the same air, fabric, settings, wave and waiting hello, and no rest.
  claim every seat, was in old @dancers {
    dancer = @dancers[after_swap(seat, a, b)]
    carries_on(was, dancer) and is_perked_up(was, dancer)
  }

  // The two are let go, and nobody else is.
  claim every seat, dancer in @dancers {
    if seat == a or seat == b {
      dancer.grips.is_empty() and every lead in dancer.leads { lead is none }
    } else {
      identical(dancer.grips, old @dancers[seat].grips) and dancer.leads == old @dancers[seat].leads
    }
  }

  // Each wave is as old as it was, and has had its answers from just the same dancers.
  claim every waver: Seat {
    ticks_up(@waves, after_swap(waver, a, b)) == ticks_up(old @waves, waver) and every seat: Seat {
      has_answered(@waves, after_swap(seat, a, b), after_swap(waver, a, b))
        == has_answered(old @waves, seat, waver)
    }
  }

  @perk_up()
  for seat, edit dancer in @dancers {
    dancer.see_swap(a, b)
    if seat == a or seat == b {
      dancer.grips = []
      dancer.leads = [none; 3]
    }
  }

  @dancers.swap(a, b)
  @waves.swap(a, b)
}

pub fn Lot.adjust(edit self, seat: Seat, settings: Settings) {
  claim every other, dancer in @dancers {
    dancer.settings == (if other == seat { settings } else { old @dancers[other].settings })
  }

  // A new clip or string ends everyone's rest, and no other setting does.
  claim every other, dancer in @dancers {
    if settings.rig.adds_to(old @dancers[seat].settings.rig) {
      is_perked_up(old @dancers[other], dancer)
    } else {
      dancer.mood == old @dancers[other].mood
    }
  }

  if settings.rig.adds_to(@dancers[seat].settings.rig) { @perk_up() }
  @dancers[seat].adjust(settings)
}

// Has a dancer say hello unprompted. Returns false if its fan is off, or if the hello has to wait.
pub fn Lot.greet(edit self, seat: Seat) -> ignorable Bool {
  spec was = old @dancers[seat]
  claim result
    == (was.settings.fan > 0 and was.mood is not :greeting(_) and was.waiting_hello is none)

  // No press is lost while the fan is on, and a press never puts off a hello that's waiting.
  claim (@dancers[seat].waiting_hello is not none) == (was.settings.fan > 0 and not result)
  claim every other, dancer in @dancers {
    (other == seat and was.waiting_hello is none)
      or dancer.waiting_hello == old @dancers[other].waiting_hello
  }

  claim every other, dancer in @dancers {
    if not result {
      dancer.mood == old @dancers[other].mood
    } else if other == seat {
      dancer.mood == :greeting(greeting_ticks)
    } else {
      is_perked_up(old @dancers[other], dancer)
    }
  }

  if not @dancers[seat].can_greet() {
    @dancers[seat].keep_hello()
    return false
  }

  @say_hello(seat)
  true
}

fn Lot.say_hello(edit self, seat: Seat) {
  @perk_up()
  @dancers[seat].greet(asked_seat: seat)
}

// When a person joins in, nobody is too out of breath to answer.
fn Lot.perk_up(edit self) {
  claim every seat, dancer in @dancers { is_perked_up(old @dancers[seat], dancer) }

  for edit dancer in @dancers { dancer.perk_up() }
}

pub fn Lot.grab(edit self, pointer: Int, seat: Seat, neck: Neck, at: Vector) {
  claim every other, dancer in @dancers { is_perked_up(old @dancers[other], dancer) }

  // The pointer now holds this neck and no other, and every other hand keeps its hold.
  claim every other, dancer in @dancers {
    kept = holds(without(old @dancers[other].grips, pointer))
    holds(dancer.grips) == (if other == seat { kept + [(pointer, neck, 0)] } else { kept })
  }

  @release(pointer)
  @perk_up()
  @dancers[seat].grips.push(Grip { pointer, neck, at: at - position(seat) })
}

// Has a pointer take a string, or take it over. Nothing is tied until the settings say so.
pub fn Lot.lead(edit self, pointer: Int, seat: Seat, end: End, at: Vector) {
  @dancers[seat].leads[Int(end)] = Lead { pointer, spot: tether.spot_near(at - position(seat)) }
}

// Where a pointer has led a string, unless the dancer has gone or another pointer has taken over.
pub fn Lot.led_to(self, pointer: Int, seat: Seat, end: End) -> Spot? {
  lead = try (try @dancers.get(seat)).leads[Int(end)]
  if lead.pointer == pointer { lead.spot } else { none }
}

pub fn Lot.drag(edit self, pointer: Int, to: Vector) {
  for seat in 0..@dancers.size {
    for edit grip in @dancers[seat].grips {
      if grip.pointer == pointer { grip.at = to - position(seat) }
    }

    for edit lead in @dancers[seat].leads {
      if lead?.pointer == pointer {
        lead = Lead { pointer, spot: tether.spot_near(to - position(seat)) }
      }
    }
  }
}

pub fn Lot.release(edit self, pointer: Int) {
  claim every seat, dancer in @dancers {
    holds(dancer.grips) == holds(without(old @dancers[seat].grips, pointer))
  }

  // Any string that the pointer was leading is dropped, and no other.
  claim every seat, dancer in @dancers {
    every end, was in old @dancers[seat].leads {
      dancer.leads[end] == (if was?.pointer == pointer { none } else { was })
    }
  }

  for edit dancer in @dancers {
    dancer.grips.retain(grip => grip.pointer != pointer)
    dancer.leads = without_lead(dancer.leads, pointer)
  }
}

fn without_lead(take leads: [Lead?; 3], pointer: Int) -> [Lead?; 3] {
  claim every end, lead in old leads {
    result[end] == (if lead?.pointer == pointer { none } else { lead })
  }

  for edit lead in leads {
    if lead?.pointer == pointer { lead = none }
  }

  leads
}

spec fn has_reply(events: [Event], from: Int, to: Int) -> Bool {
  any event in events {
    event is :replied(reply) and reply.from == from and reply.to == to
  }
}

spec fn replies_from(events: [Event], seat: Int) -> Int {
  events.count(event => event is :replied(reply) and reply.from == seat)
}

// Whether `waver` has the nearest raised arm in the direction that `seat` faces.
spec fn is_nearest_ahead(dancers: [Dancer], seat: Seat, waver: Seat) -> Bool {
  (left, right) = (min(seat, waver), max(seat, waver))
  seat < dancers.size
    and waver != seat
    and is_waving(dancers, waver)
    and (dancers[seat].settings.facing == :left) == (waver < seat)
    and every between in left + 1..right { not is_waving(dancers, between) }
}

// Whether `seat` owes `waver` a reply, in the tick that leads from one row to the other.
spec fn is_reply_due(before: Lot, after: Lot, seat: Seat, waver: Seat) -> Bool {
  is_nearest_ahead(after.dancers, seat, waver)
    and seat < before.dancers.size
    and before.dancers[seat].settings.fan > 0
    and ticks_busy(before.dancers[seat]) <= 1
    and before.dancers[seat].waiting_hello is none
    and ticks_up(after.waves, waver) >= ticks_to_notice * min((waver - seat).abs(), 2)
    and not has_answered(before.waves, seat, waver)
}

// Whether a hello that was waiting has to be said, in the tick that leads from one row to the
// other. The wave before it has finished, and either the arms are down or they've had their second.
spec fn is_hello_due(before: Lot, after: Lot, seat: Int) -> Bool {
  0 <= seat < min(before.dancers.size, after.dancers.size)
    and wait_after_tick(before.dancers[seat]) is some(wait)
    and wait <= lowering_ticks
    and (wait == 0 or not is_waving(after.dancers, seat))
}

spec fn has_hello(events: [Event], seat: Int) -> Bool {
  any event in events { event is :said_waiting_hello(speaker) and speaker == seat }
}

spec fn has_any_hello(events: [Event]) -> Bool {
  any event in events { event is :said_waiting_hello(_) }
}

// Nobody misses a hello for being far away: from any seat, it's noticed before it's half over.
claim every seat: Seat {
  every waver: Seat { waves.time_to_notice(seat, waver) < greeting_ticks / 2 }
}

// Every dancer moves before any of them looks, so that they all see the same row.
pub fn Lot.tick(edit self) -> List<Event> {
  claim @dancers.size == old @dancers.size
  claim every seat in 0..@dancers.size { has_ticked(old @dancers[seat], @dancers[seat]) }

  // Every reply that's due is given, and no other.
  claim every seat in 0..seat_count {
    every waver in 0..seat_count {
      has_reply(result, seat, waver) == is_reply_due(old self, self, seat, waver)
    }
  }

  // A wave's answers are the replies that it has had, so one that's given now is never due again.
  claim every seat in 0..seat_count {
    every waver in 0..seat_count {
      has_answered(@waves, seat, waver)
        == (has_reply(result, seat, waver)
          or (has_answered(old @waves, seat, waver) and is_waving(@dancers, waver)))
    }
  }

  // A wave grows older, so a reply does fall due.
  claim every waver in 0..seat_count {
    if is_waving(@dancers, waver) {
      ticks_up(@waves, waver) == min(ticks_up(old @waves, waver) + 1, oldest)
    }
  }

  // A waiting hello is said just when it's due, and until then its time runs down.
  claim every seat in 0..@dancers.size {
    has_hello(result, seat) == is_hello_due(old self, self, seat)
      and @dancers[seat].waiting_hello
        == (if has_hello(result, seat) { none } else { wait_after_tick(old @dancers[seat]) })
  }

  // A dancer replies once at most, or says hello, and then starts to wave. Any other gets on with
  // its wave, or with its rest unless a hello has ended that.
  claim every seat in 0..@dancers.size {
    busy = max(ticks_busy(old @dancers[seat]) - 1, 0)
    match replies_from(result, seat) + (if has_hello(result, seat) { 1 } else { 0 }) {
      0 => ticks_busy(@dancers[seat])
        == (if has_any_hello(result) and busy <= resting_ticks { 0 } else { busy })
      1 => @dancers[seat].mood == :greeting(greeting_ticks)
      else => false
    }
  }

  @seconds += tick_seconds
  var events = List<Event>()
  for seat in 0..@dancers.size {
    invariant have_moved(old self, self, events, seat)

    was_folded = @dancers[seat].tube.fold is not none
    @dancers[seat].tick()
    if was_folded and @dancers[seat].tube.fold is none { events.push(:whipped_straight(seat)) }
    @waves.observe(seat, @dancers[seat].raised_arm is not none)
  }

  spec moved = self
  for seat in 0..@dancers.size {
    invariant looks_the_same(old self, moved, self)
    invariant have_replied(old self, moved, self, events, seat)
    invariant have_begun_waving(moved, self, events, seat)

    if not @dancers[seat].can_answer() { continue }
    waver = @waves.answer(seat, @dancers[seat].settings.facing) else continue
    cause = @dancers[waver].raised_arm?.cause else panic("only a raised arm is answered")
    asked_seat = if cause == :greeting { @dancers[waver].asked_seat } else { none }
    @dancers[seat].greet(asked_seat: asked_seat)
    events.push(:replied(Reply { from: seat, to: waver, cause }))
  }

  for seat in 0..@dancers.size {
    invariant looks_the_same(old self, moved, self)
    invariant have_replied(old self, moved, self, events, @dancers.size)
    invariant have_said_hello(old self, moved, self, events, seat)

    if not @dancers[seat].is_hello_due() { continue }
    @say_hello(seat)
    events.push(:said_waiting_hello(seat))
  }

  events
}
