// The row of dancers, and what passes between them.
import ../rules/anatomy { Neck }
import ../rules/settings { Settings }
import ../rules/waves { Seat, Waves, has_answered, seat_count }
import ./body { tick_seconds }
import ./dancer { Dancer, Grip }
import ./vector { Vector }

pub const seat_width = 230.0

// Why an arm was really up.
pub type Cause = flailing | held | greeting

pub data Reply { from: Seat, to: Seat, cause: Cause }
pub type Event = replied(Reply) | whipped_straight(Seat)

pub type Lot { pub readonly dancers: List<Dancer>, pub readonly seconds: F64 = 0.0, waves: Waves }
  claim @dancers.size <= seat_count
  // There's a wave on the books for each dancer who has an arm up, and for nobody else.
  claim every seat in 0..seat_count {
    (@waves.by_seat[seat] is not none) == is_waving(@dancers, seat)
  }
  // Whatever is done to the row, an answer is remembered for as long as the wave lasts.
  claim every method {
    every waver in 0..seat_count {
      every seat in 0..seat_count {
        if has_answered(old @waves, seat, waver) and is_waving(@dancers, waver) {
          has_answered(@waves, seat, waver)
        }
      }
    }
  }
  // Only time moves the air, the folds and the arms, or makes a wave older.
  claim every method except [tick] {
    every seat in 0..min(@dancers.size, old @dancers.size) {
      @dancers[seat].tube == old @dancers[seat].tube
        and @dancers[seat].kink == old @dancers[seat].kink
        and @dancers[seat].raised_arm == old @dancers[seat].raised_arm
        and @waves.by_seat[seat] == old @waves.by_seat[seat]
    }
  }

spec fn is_waving(dancers: [Dancer], seat: Int) -> Bool {
  0 <= seat < dancers.size and dancers[seat].raised_arm is not none
}

pub fn Lot.new() -> Lot { Lot { dancers: [], waves: Waves() } }

// Where the mouth of a seat's fan is. The first one is at the origin.
pub fn position(seat: Int) -> Vector { Vector { x: F64(seat) * seat_width } }

pub fn Lot.add(edit self, settings: Settings, seed: Int) {
  if @dancers.size < seat_count { @dancers.push(Dancer(settings, seed)) }
}

// Takes away the dancer on the right, and its wave with it.
pub fn Lot.remove_last(edit self) {
  if @dancers.pop() is not none { @waves.observe(@dancers.size, false) }
}

pub fn Lot.adjust(edit self, seat: Seat, settings: Settings) { @dancers[seat].settings = settings }

// Has a dancer say hello unprompted. Returns false if its fan is off, or it's already waving.
pub fn Lot.greet(edit self, seat: Seat) -> ignorable Bool {
  if not @dancers[seat].can_greet() { return false }
  @perk_up()
  @dancers[seat].greet()
  true
}

// When a person joins in, nobody is too out of breath to answer.
fn Lot.perk_up(edit self) {
  for edit dancer in @dancers { dancer.perk_up() }
}

pub fn Lot.grab(edit self, pointer: Int, seat: Seat, neck: Neck, at: Vector) {
  @release(pointer)
  @perk_up()
  @dancers[seat].grips.push(Grip { pointer, neck, at: at - position(seat) })
}

pub fn Lot.drag(edit self, pointer: Int, to: Vector) {
  for seat in 0..@dancers.size {
    for edit grip in @dancers[seat].grips {
      if grip.pointer == pointer { grip.at = to - position(seat) }
    }
  }
}

pub fn Lot.release(edit self, pointer: Int) {
  for edit dancer in @dancers { dancer.grips.retain(grip => grip.pointer != pointer) }
}

// Every dancer moves before any of them looks, so that they all see the same row.
pub fn Lot.tick(edit self) -> List<Event> {
  @seconds += tick_seconds
  var events = List<Event>()
  for seat in 0..@dancers.size {
    was_folded = @dancers[seat].tube.fold is not none
    @dancers[seat].tick()
    if was_folded and @dancers[seat].tube.fold is none { events.push(:whipped_straight(seat)) }
    @waves.observe(seat, @dancers[seat].raised_arm is not none)
  }

  for seat in 0..@dancers.size {
    if not @dancers[seat].can_answer() { continue }
    waver = @waves.answer(seat, @dancers[seat].settings.facing) else continue
    @dancers[seat].greet()
    events.push(:replied(Reply { from: seat, to: waver, cause: cause_of_wave(@dancers[waver]) }))
  }

  events
}

fn cause_of_wave(dancer: Dancer) -> Cause {
  if dancer.means_it { :greeting } else if dancer.grips.is_empty() { :flailing } else { :held }
}
