import ../rules/anatomy { Side, cell_count }
import ../rules/rig
import ./body { ticks_per_second }

fn row(facings: [Side], fan: Percent = 85) -> Lot {
  var lot = Lot()
  for seat, facing in facings { lot.add(Settings { fan, facing }, seat) }
  lot
}

fn replies_in(events: [Event]) -> List<Reply> {
  events.filter_map(event => if event is :replied(reply) { reply } else { none })
}

fn run(edit lot: Lot, seconds: Int) -> List<Reply> {
  var replies = List<Reply>()
  for _ in 0..seconds * ticks_per_second { replies.append(replies_in(lot.tick())) }
  replies
}

// Waits until nobody is waving or out of breath.
fn settle(edit lot: Lot) {
  _ = run(edit lot, 3)
  while not lot.dancers.all(dancer => dancer.can_answer() and dancer.raised_arm is none) {
    _ = lot.tick()
  }
}

test "a hello is passed down a row that all faces one way" {
  var lot = row([:left, :left, :left, :left])
  settle(edit lot)
  lot.greet(0)
  expect run(edit lot, 3) == [
    Reply { from: 1, to: 0, cause: :greeting },
    Reply { from: 2, to: 1, cause: :greeting },
    Reply { from: 3, to: 2, cause: :greeting },
  ]
}

test "two who face each other don't answer each other's answers for ever" {
  var lot = row([:right, :left])
  settle(edit lot)
  lot.greet(0)
  expect run(edit lot, 6) == [Reply { from: 1, to: 0, cause: :greeting }]
}

test "a second hello is answered, though the neighbor is still out of breath" {
  var lot = row([:right, :left])
  settle(edit lot)
  lot.greet(0)
  _ = run(edit lot, 4)
  expect lot.dancers[1].mood is :resting(_)
  lot.greet(0)
  expect run(edit lot, 2) == [Reply { from: 1, to: 0, cause: :greeting }]
}

// Waits up to four seconds for `seat` to reply, and returns that and how long the arm had been up.
// An arm can dip as a fold goes by, and then it's a new wave.
fn await_reply(edit lot: Lot, seat: Seat, waver: Seat) -> (Reply, Int)? {
  var ticks_up = -1
  for _ in 0..4 * ticks_per_second {
    replies = replies_in(lot.tick())
    ticks_up = if lot.dancers[waver].raised_arm is none { -1 } else { ticks_up + 1 }
    if replies.first_where(reply => reply.from == seat) is some(reply) { return (reply, ticks_up) }
  }

  none
}

// Those in between have their fans off, so they neither answer nor wave.
test "each of seven answers each other, in half a second from next door and a second from further" {
  (seat, waver, cause) = (each(0..7), each(0..7), each(Cause.held, :greeting))
  if seat == waver { return }
  var lot = Lot()
  for place in 0..7 {
    facing = if waver < place { Side.left } else { Side.right }
    lot.add(Settings { fan: if place == seat { 100 } else { 0 }, facing }, place)
  }

  _ = run(edit lot, 4)
  if cause == :held {
    lot.grab(1, waver, Side.left.hand, position(waver) + Vector { y: -500.0 })
  } else {
    lot.adjust(waver, Settings { fan: 100 })
    lot.greet(waver)
  }

  delay = if (seat - waver).abs() == 1 { 56 } else { 112 }
  expect await_reply(edit lot, seat, waver) == (Reply { from: seat, to: waver, cause }, delay)
}

test "a hello from one end of a row of seven is answered from the other, in just under a second" {
  var lot = Lot()
  seed = each(0..40)
  for seat, fan in [60, 0, 0, 0, 0, 0, 70] {
    lot.add(Settings { fan, facing: if seat == 0 { :right } else { :left } }, seed * 7 + seat)
  }

  _ = run(edit lot, 3)
  while not lot.dancers[6].can_answer()
      or lot.dancers.any(dancer => dancer.is_greeting() or dancer.raised_arm is not none) {
    _ = lot.tick()
  }

  lot.greet(0)
  expect await_reply(edit lot, 6, 0) == (Reply { from: 6, to: 0, cause: :greeting }, 112)
  expect run(edit lot, 4).all(reply => reply.from != 6)
}

test "each finger drags its own dancer, and only its own" {
  var lot = row([:right, :right, :right])
  for seat in 0..3 {
    lot.grab(seat, seat, 6, position(seat) + Vector { y: -150.0 })
  }

  lot.drag(1, Vector { x: 300.0, y: -100.0 })
  _ = run(edit lot, 2)
  for seat, at in [Vector { y: -150.0 }, Vector { x: 70.0, y: -100.0 }, Vector { y: -150.0 }] {
    expect lot.dancers[seat].body.root(6).distance_to(at) < 10.0
  }
}

test "a dancer is heard to whip straight once, as its fold goes over the top" {
  var lot = row([:left, :right], fan: 100), whips = List<Seat>()
  lot.adjust(0, Settings { fan: 0 })
  for _ in 0..4 * ticks_per_second {
    for event in lot.tick() {
      if event is :whipped_straight(seat) {
        expect lot.dancers[seat].tube.fold is none
        whips.push(seat)
      }
    }
  }

  expect whips == [1]
}

test "a grab ends everyone's rest, and doesn't cut a wave short" {
  var lot = row([:right, :left, :right])
  settle(edit lot)
  lot.greet(0)
  _ = run(edit lot, 4)
  expect lot.dancers[..2].all(dancer => dancer.mood is :resting(_))
  lot.grab(1, 2, 3, position(2))
  expect lot.dancers.all(dancer => dancer.can_answer())
  lot.greet(0)
  lot.grab(2, 2, 5, position(2))
  expect lot.dancers[0].is_greeting()
}

test "an arm that's held up for a long time earns one reply from each side" {
  var lot = row([:right, :left, :left])
  settle(edit lot)
  lot.adjust(1, Settings { fan: 0 })
  lot.grab(1, 1, Side.left.hand, position(1) + Vector { y: -500.0 })
  expect run(edit lot, 20)
    == [Reply { from: 0, to: 1, cause: :held }, Reply { from: 2, to: 1, cause: :held }]
}

test "nothing that a person does to the row earns a second reply to an arm that's still up" {
  var lot = row([:left, :left, :left])
  settle(edit lot)
  lot.grab(1, 0, Side.right.hand, Vector { x: 30.0, y: -500.0 })
  expect run(edit lot, 12).count(reply => reply.from == 1 and reply.to == 0) == 1
  match each("grab", "hello", "turn", "rejoin") {
    "grab" => lot.grab(2, 2, 3, position(2) + Vector { y: -84.0 })
    "hello" => lot.greet(2)
    "turn" => for facing in [Side.right, :left] {
      lot.adjust(1, Settings { fan: 85, facing })
      _ = lot.tick()
    }
    else => {
      for _ in 0..2 { lot.remove_last() }
      lot.add(Settings { fan: 85, facing: :left }, 1)
    }
  }

  expect run(edit lot, 9).count(reply => reply.from == 1) == 0
  expect lot.dancers[0].raised_arm is not none and lot.dancers[1].can_answer()
}

test "two arms up together are one wave, which lasts until both are down" {
  var lot = row([:left, :left], fan: 100)
  settle(edit lot)
  lot.grab(1, 0, Side.right.hand, Vector { x: 30.0, y: -500.0 })
  expect run(edit lot, 9) == [Reply { from: 1, to: 0, cause: :held }]

  // The left arm joins the right, which is then let go and drops.
  lot.greet(0)
  expect run(edit lot, 1).is_empty()
  expect Side.all.all(side => lot.dancers[0].body.hand_lift(side) > 45.0)
  lot.release(1)
  expect run(edit lot, 1).is_empty() and lot.dancers[1].can_answer()
  expect lot.dancers[0].body.hand_lift(:right) < 0.0 and lot.dancers[0].raised_arm?.side == :left

  while lot.dancers[0].raised_arm is not none { expect replies_in(lot.tick()).is_empty() }
  lot.greet(0)
  expect run(edit lot, 2) == [Reply { from: 1, to: 0, cause: :greeting }]
}

test "a hello that has waited is said once the arm is down, as a new wave" {
  var lot = Lot()
  seed = each(0..150)
  for seat, facing in [Side.right, :left] {
    lot.add(Settings { fan: 100, facing }, seed * 2 + seat)
  }

  settle(edit lot)
  lot.greet(0)
  early = run(edit lot, 1)
  for _ in 0..3 { lot.greet(0) }
  expect early + run(edit lot, 1) == [Reply { from: 1, to: 0, cause: :greeting }]
  var hellos = 0
  for tick in 1..=8 * ticks_per_second {
    if not lot.tick().has(:said_waiting_hello(0)) { continue }
    expect 30 < tick <= 150 and lot.dancers[0].raised_arm is none
    hellos += 1
  }

  expect hellos == 1
}

test "if an arm is held up, a waiting hello comes after a second, and earns no further reply" (
  side: Side,
) {
  var lot = row([:right, :left], fan: 100), hellos = List<Int>()
  settle(edit lot)
  lot.grab(1, 0, side.hand, Vector { x: 30.0 * side.sign, y: -500.0 })
  expect run(edit lot, 4).count(reply => reply.from == 1) == 1
  expect lot.greet(0)
  for tick in 1..=12 * ticks_per_second {
    events = lot.tick()
    expect replies_in(events).all(reply => reply.from != 1)
    if events.has(:said_waiting_hello(0)) { hellos.push(tick) }

    // The last press comes while the hello is waiting for the arm.
    if tick == 120 or tick == 300 { lot.greet(0) }
  }

  expect hellos == [270 + 120] and lot.dancers[1].can_answer()
}

fn tie(edit lot: Lot, seat: Seat, end: End, spot: Spot?) {
  var settings = copy lot.dancers[seat].settings
  settings.rig.set_string(end, spot)
  lot.adjust(seat, settings)
}

const high_spot = Spot { x: 60, y: -355 }

fn replies_of(replies: [Reply], seat: Seat) -> List<Reply> {
  replies.filter(reply => reply.from == seat)
}

test "a tied arm earns one reply, and a hello no more, until it's cut and tied up again" {
  var lot = row([:right, :left], fan: each(60, 100))
  for _ in 0..2 {
    settle(edit lot)
    tie(edit lot, 0, :right_wrist, high_spot)
    expect replies_of(run(edit lot, 60), 1) == [Reply { from: 1, to: 0, cause: :held }]
    lot.greet(0)
    expect replies_of(run(edit lot, 6), 1).is_empty()
    tie(edit lot, 0, :right_wrist, none)
  }
}

test "a tied arm hides a hello from further off" {
  var lot = row([:left, :left, :left])
  settle(edit lot)
  tie(edit lot, 1, :left_wrist, high_spot)
  expect replies_of(run(edit lot, 10), 2) == [Reply { from: 2, to: 1, cause: :held }]
  lot.greet(0)
  expect replies_of(run(edit lot, 5), 2).is_empty()
}

// The lowest of these spots is only just above a standing dancer's shoulders.
test "an arm that's tied above the shoulders is one wave, however the dancer bobs, folds or waves" {
  var lot = row([:right], fan: 0)
  tie(edit lot, 0, :right_wrist, Spot { x: each(-60, 0, 120), y: each(-295, -310, -340) })
  _ = run(edit lot, 3)
  for fan in [100, 40, 60, 0, 80] {
    lot.adjust(0, Settings { ..lot.dancers[0].settings, fan })
    for tick in 0..10 * ticks_per_second {
      if tick == 600 { lot.greet(0) }
      _ = lot.tick()
      expect lot.dancers[0].raised_arm is not none
    }
  }
}

test "a tied arm is the person's doing, though its dancer has since said hello" {
  var lot = row([:right, :right])
  settle(edit lot)
  tie(edit lot, 0, :right_wrist, high_spot)
  _ = run(edit lot, 2)
  lot.greet(0)
  _ = run(edit lot, each(1, 4))
  lot.adjust(1, Settings { fan: 85, facing: :left })
  expect replies_of(run(edit lot, 8), 1) == [Reply { from: 1, to: 0, cause: :held }]
}

test "a new clip or string ends everyone's rest, and moving or removing one doesn't" {
  var lot = row([:right, :left, :right]), settings = Settings { fan: 85 }
  settings.rig.set_clip(:left_wrist, true)
  settings.rig.set_string(:head, Spot { x: 0, y: -360 })
  lot.adjust(2, settings)
  settle(edit lot)
  lot.greet(0)
  _ = run(edit lot, 4)
  change = each("clip", "tie", "unclip", "move", "cut")
  match change {
    "clip" => settings.rig.set_clip(:waist, true)
    "tie" => settings.rig.set_string(:left_wrist, high_spot)
    "unclip" => settings.rig.set_clip(:left_wrist, false)
    "move" => settings.rig.set_string(:head, high_spot)
    else => settings.rig.set_string(:head, none)
  }

  lot.adjust(2, settings)
  expect lot.dancers[..2].all(dancer => dancer.can_answer() == (change is "clip" | "tie"))
}

test "a dancer who's clipped and tied down still replies" {
  var lot = row([:right, :left]), settings = Settings { facing: :left }
  settings.rig.set_clip(:waist, true)
  settings.rig.set_string(:left_wrist, Spot { x: -100, y: 62 })
  lot.adjust(1, settings)
  settle(edit lot)
  lot.greet(0)
  expect run(edit lot, 2) == [Reply { from: 1, to: 0, cause: :greeting }]
  expect lot.dancers[1].is_greeting() and lot.dancers[1].settings == settings
}

test "each finger leads its own string, which goes back to how it was if it's dropped" {
  var lot = row([:right, :right])
  tie(edit lot, 1, :head, high_spot)
  for seat in 0..2 {
    lot.lead(seat, seat, :head, position(seat) + Vector { x: -90.0, y: -300.0 })
  }

  lot.drag(1, Vector { x: 400.0, y: 900.0 })
  _ = run(edit lot, 2)
  for seat, at in [Vector { x: -90.0, y: -300.0 }, Vector { x: 170.0, y: 62.0 }] {
    expect lot.dancers[seat].body.root(13).distance_to(at) < 10.0
  }

  lot.release(1)
  expect lot.dancers.map(dancer => dancer.string(:head)) == [Spot { x: -90, y: -300 }, high_spot]
  lot.release(0)
  expect lot.dancers[0].string(:head) is none
}

test "two who change places carry on exactly as they would have" {
  var lot = row([:left, :right], fan: 100)
  settle(edit lot)
  lot.adjust(1, Settings { fan: 0 })
  tie(edit lot, 1, :head, high_spot)
  lot.greet(0)
  expect run(edit lot, 1).is_empty()
  lot.greet(0)
  var unmoved = copy lot
  lot.swap(0, 1)
  for _ in 0..6 {
    expect run(edit lot, 1) == run(edit unmoved, 1)
    for seat, dancer in lot.dancers {
      twin = unmoved.dancers[1 - seat]
      expect dancer.tube == twin.tube and dancer.body == twin.body and dancer.mood == twin.mood
    }
  }
}

// Only the second dancer can answer to begin with, since the third has its back to the arm.
test "whoever changes places, a tied arm earns one reply from each neighbor" {
  var lot = row([:left, :left, :right], fan: 100)
  settle(edit lot)
  tie(edit lot, 0, :right_wrist, high_spot)
  expect run(edit lot, 4) == [Reply { from: 1, to: 0, cause: :held }]

  // The one who has answered still faces the arm, from further off.
  lot.swap(1, 2)
  expect run(edit lot, 4).is_empty()

  // The other now faces it too, from the place that the arm was raised in.
  lot.swap(0, 1)
  expect run(edit lot, 4).filter(reply => reply.to == 1) == [Reply { from: 0, to: 1, cause: :held }]
  for _ in 0..2 { lot.swap(0, 1) }
  expect run(edit lot, 9).all(reply => reply.to != 1)
}

test "changing places ends everyone's rest" {
  var lot = row([:right, :left, :right, :right])
  settle(edit lot)
  lot.greet(0)
  _ = run(edit lot, 4)
  expect lot.dancers[..2].all(dancer => dancer.mood is :resting(_))
  lot.swap(each(1, 2), 3)
  expect lot.dancers.all(dancer => dancer.can_answer())
}

test "two who change places slip out of every hand, and a third doesn't" {
  var lot = row([:right, :right, :right])
  for seat in 0..3 {
    lot.grab(seat, seat, 6, position(seat) + Vector { y: -150.0 })
    lot.lead(seat + 3, seat, :head, position(seat) + Vector { y: -300.0 })
  }

  _ = run(edit lot, 1)
  lot.swap(1, 0)
  expect lot.dancers.map(dancer => dancer.is_pinched()) == [false, false, true]
  expect lot.dancers.map(dancer => dancer.string(:head) is not none) == [false, false, true]
}

test "left to themselves, dancers mistake flailing for a wave" {
  var lot = row([:right, :left], fan: 60)
  expect run(edit lot, 30).any(reply => reply.cause == :flailing)
}

test "a dancer whose fan is off doesn't wave, and nor does one who faces away" {
  var lot = row([:right, :left, :right])
  settle(edit lot)
  lot.adjust(0, Settings { fan: 0, facing: :right })
  lot.greet(0)
  lot.greet(1)
  expect not lot.dancers[0].is_greeting()
  expect run(edit lot, 5).all(reply => reply.from == 1)
}

test "nobody answers a dancer who has left in the middle of a wave" {
  var lot = row([:right, :right])
  settle(edit lot)
  lot.greet(1)
  while lot.dancers[1].raised_arm is none { _ = lot.tick() }
  lot.remove_last()
  expect run(edit lot, 2).is_empty()
}

// This watches the arms for itself, and knows nothing of how Waves keeps its books.
test "in any row, each reply is the first to the nearest raised arm ahead" (
  facings: [Side; 5],
  seed: u8,
) {
  set_time_limit(120s)
  var lot = Lot(), answered = Set<(Int, Int)>()
  for seat, facing in facings { lot.add(Settings { facing }, seed + seat * 256) }
  for _ in 0..8 * ticks_per_second {
    replies = replies_in(lot.tick())
    raised =
      List.filled_by(5, seat => seat).filter(seat => lot.dancers[seat].raised_arm is not none)
    answered = Set.of(answered.keys().filter(((_, waver)) => raised.has(waver)))
    for reply in replies {
      nearest = match facings[reply.from] {
        :left => raised.last_where(seat => seat < reply.from)
        :right => raised.first_where(seat => seat > reply.from)
      }

      expect nearest == reply.to and not answered.has((reply.from, reply.to))
      answered.add((reply.from, reply.to))
    }
  }
}

type Step =
  | grab(seat: u8, neck: Neck, x: i16, y: i16)
  | release(u8)
  | adjust(seat: u8, settings: Settings)
  | greet(u8)

test "whatever is done to them, dancers stay whole and within reach of their fans" (
  steps: [Step; 6],
) {
  set_time_limit(120s)
  var lot = row([:right, :left])
  for index, step in steps {
    match step {
      :grab(seat, neck, x, y) => lot.grab(index, seat % 2, neck, Vector { x: F64(x), y: F64(y) })
      :release(pointer) => lot.release(pointer % 6)
      :adjust(seat, settings) => lot.adjust(seat % 2, settings)
      :greet(seat) => lot.greet(seat % 2)
    }

    _ = run(edit lot, 1)
    for dancer in lot.dancers {
      expect every cell in 0..cell_count { dancer.body.tip(cell).length() < 450.0 }
    }
  }
}
