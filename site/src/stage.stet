// The show as it stands: the dancers, their meters and what they're saying, all by seat.
// following.stet keeps it in step with the saved row, so nothing else has to.
import ./choice
import ./coach
import ./gossip { Gossip, Remark }
import ./meter { Meter }
import ./motion/lot { Lot }
import ./motion/vector { Vector }
import ./roster
import ./rules/anatomy { Neck }
import ./rules/rig { End }
import ./rules/settings { Settings }
import ./rules/waves { Seat }
import ./sound
import ./viewing

pub var row = Lot()
pub var meters = List<Meter>()
pub var chatter = Gossip()

pub live is_hello_waiting = @row.dancers.get(choice.seat)?.waiting_hello is not none

pub fn add(settings: Settings) {
  @row.add(settings, Random.below(1_000_000))
  @meters.push(Meter())
}

pub fn remove_last() {
  @row.remove_last()
  @meters.truncate(@row.dancers.size)
}

pub fn swap(a: Seat, b: Seat) {
  @row.swap(a, b)
  @meters.swap(a, b)
  @chatter.swap(a, b)
}

pub fn adjust(seat: Seat, settings: Settings) { @row.adjust(seat, settings) }

pub fn tick() {
  events = @row.tick()
  coach.watch(@row, events)
  for event in events {
    sound.play(event)
    if event is :replied(reply) { @chatter.hear(reply, roster.members, @row.seconds) }
    if event is :said_waiting_hello(seat) { show_hello(seat) }
  }

  for seat, dancer in @row.dancers { @meters[seat].watch(dancer) }
}

// Has the chosen dancer wave on purpose.
pub fn greet() {
  viewing.resume()
  if @row.greet(choice.seat) {
    sound.hello(choice.seat)
    show_hello(choice.seat)
  }
}

fn show_hello(seat: Seat) {
  @chatter.say(Remark { seat, words: "Hello, everybody!", starts_at: @row.seconds })
}

pub fn grab(pointer: Int, seat: Seat, neck: Neck, at: Vector) { @row.grab(pointer, seat, neck, at) }
pub fn drag(pointer: Int, to: Vector) { @row.drag(pointer, to) }
pub fn release(pointer: Int) { @row.release(pointer) }

// The dancer may have been removed since it was pressed.
pub fn lead(pointer: Int, seat: Seat, end: End, at: Vector) {
  if seat < @row.dancers.size { @row.lead(pointer, seat, end, at) }
}
