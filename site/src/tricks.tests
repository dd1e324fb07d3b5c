import ./cast { regulars }
import ./motion/arms { Cause }
import ./motion/vector { Vector }
import ./rules/air { Percent }
import ./rules/anatomy { Side, crown }
import ./rules/rig { Place, Rig, Spot }
import ./rules/settings { Settings, Vent }

// Runs the row for some seconds, and returns the tricks that were spotted.
fn spotted(edit row: Lot, seconds: Int) -> List<Trick> {
  var seen = Set<Trick>()
  for _ in 0..seconds * 120 {
    events = row.tick()
    for trick in Trick.all {
      if is_performed(trick, row, events) { seen.add(trick) }
    }
  }

  Trick.all.filter(trick => seen.has(trick))
}

fn standing(facings: [Side]) -> Lot {
  var row = Lot()
  for seat, facing in facings { row.add(Settings { fan: 85, facing }, seat) }
  _ = spotted(edit row, 6)
  row
}

test "a row that's left alone performs no tricks" {
  var row = standing([:right, :left, :left])
  row.greet(0)
  expect spotted(edit row, 20).is_empty()
}

test "dragging a head down is a pinch and a bend" {
  var row = standing([:right])
  row.grab(1, 0, crown, Vector { x: 120.0, y: -60.0 })
  expect spotted(edit row, 2) == [:pinch, :bend]
}

test "an arm that's lifted part of the way is enough to fool a neighbor" (side: Side) {
  var row = standing([:right, :left])
  row.grab(1, 0, side.hand, Vector { x: 60.0 * side.sign, y: -345.0 })
  expect spotted(edit row, 2).has(:prank)
}

test "an arm that flails while its dancer is only pinched isn't the person's doing" {
  var row = standing([:right, :left]), causes = List<Cause>()
  row.grab(1, 0, crown, Vector { y: -370.0 })
  for _ in 0..20 * 120 {
    events = row.tick()
    expect not is_performed(:prank, row, events)
    for event in events {
      if event is :replied(reply) and reply.to == 0 { causes.push(reply.cause) }
    }
  }

  expect causes.has(:flailing)
}

test "a string is a bend or a raised arm, and never a pinch" {
  var row = standing([:right, :left]), rig = Rig {}
  is_arm = each(false, true)
  if is_arm {
    rig.set_string(:right_wrist, Spot { x: 60, y: -355 })
  } else {
    rig.set_string(:head, Spot { x: 60, y: -70 })
  }

  row.adjust(0, Settings { fan: 85, rig })
  seen = spotted(edit row, 2)
  expect not seen.has(:pinch) and seen.has(:tie) == is_arm
  expect seen.has(if is_arm { :prank } else { :bend })
}

test "an arm that's held up by hand isn't tied up, even on a dancer who has a string" {
  var row = standing([:right, :left])
  row.adjust(0, Settings { fan: 85, rig: Rig { strings: [Spot { x: 0, y: -364 }, none, none] } })
  row.grab(1, 0, Side.right.hand, Vector { x: 60.0, y: -355.0 })
  seen = spotted(edit row, 2)
  expect seen.has(:prank) and not seen.has(:tie)
}

// Puts these clips on a dancer who has stood at this fan, and looks for trapped air.
fn is_trap(clips: List<Place>, open_vents: List<Vent>, fan: Percent) -> Bool {
  var row = Lot()
  row.add(Settings { fan, open_vents }, 1)
  _ = spotted(edit row, 4)
  row.adjust(0, Settings { fan, open_vents, rig: Rig { clips } })
  seen = spotted(edit row, 1)
  expect seen.has(:pinch)
  seen.has(:trap)
}

test is_trap {
  [:waist, :ribs], [], 100                           => true
  [:waist, :ribs], [:knee, :chest], 100              => true
  [:chin, :head], [], 100                            => true
  [:left_upper_arm, :left_wrist], [], 100            => true
  [:ribs, :chin, :left_elbow, :right_wrist], [], 100 => true
  [:thigh, :lower_belly, :ribs], [:belly], 100       => true
  [:waist], [], 100                                  => false
  [:waist, :ribs], [], 0                             => false
  [:waist, :ribs], [:belly], 100                     => false
  [:ribs, :chin], [], 100                            => false
  [:ribs, :chin, :left_elbow], [], 100               => false
  [:left_wrist, :right_wrist, :head], [], 100        => false
}

test "the trace of air that's left in a drained dancer doesn't count as trapped" {
  var row = standing([:right])
  row.adjust(0, Settings { fan: 0 })
  _ = spotted(edit row, 10)
  expect row.dancers[0].tube.air.cells[4..7].sum() > 0
  row.adjust(0, Settings { fan: 85, rig: Rig { clips: [:waist, :ribs] } })
  expect spotted(edit row, 2) == [:pinch]
}

test "a hello from the front reaches the end of the line" (facing: Side) {
  var row = standing([facing, facing, facing, facing])
  row.greet(if facing == :left { 0 } else { 3 })
  expect spotted(edit row, 4) == [:relay]
}

test "a hello is from the front if its dancer is moved there, and not if it's moved away" {
  var row = standing([:left, :left, :left, :left])
  asked = each(0, 1)
  row.greet(asked)
  row.swap(0, 1)
  expect spotted(edit row, 4).has(:relay) == (asked == 1)
}

test "a row that faces one way doesn't do the relay by itself, and does when it's asked" {
  var row = Lot()
  seed = each(0..3)
  for seat, member in regulars[..5] {
    row.add(Settings { ..member.settings, facing: :left }, seed * 5 + seat)
  }

  expect spotted(edit row, 120).is_empty()
  while row.dancers.any(dancer => dancer.is_greeting() or dancer.raised_arm is not none) {
    _ = row.tick()
  }

  row.greet(0)
  expect spotted(edit row, 5) == [:relay]
}

// A greeting that the person asked for, or that answers an earlier one or a stray arm.
type Prompt = asked | answers(index: Int) | stray_arm
data Greeting { seat: Int, prompt: Prompt }

// The seat that the person asked, found by going back through the log a reply at a time.
fn first_asked(log: [Greeting], index: Int) -> Int? {
  match log[index].prompt {
    :asked => log[index].seat
    :answers(earlier) => first_asked(log, earlier)
    :stray_arm => none
  }
}

test "whoever is asked and when, the relay is just a reply at the back that leads to the front's hello" (
  facing: Side,
  seed: u8,
  presses: [(u8, u8); 4],
) {
  set_time_limit(120s)
  size = 2 + Int(seed) % 4
  (front, back) = if facing == :left { (0, size - 1) } else { (size - 1, 0) }
  var row = Lot(), log = List<Greeting>()
  for seat in 0..size { row.add(Settings { facing }, seed + seat * 256) }
  for (who, pause) in presses {
    seat = Int(who) % size
    if row.greet(seat) { log.push(Greeting { seat, prompt: :asked }) }
    for _ in 0..60 + 4 * Int(pause) {
      events = row.tick()
      var is_relay = false
      for event in events {
        if event is :said_waiting_hello(speaker) {
          log.push(Greeting { seat: speaker, prompt: :asked })
        } else if event is :replied(reply) {
          earlier = log.find_last_where(greeting => greeting.seat == reply.to)
          prompt: Prompt = if reply.cause == :greeting and earlier is some(index) {
            :answers(index)
          } else {
            :stray_arm
          }

          log.push(Greeting { seat: reply.from, prompt })
          if reply.from == back and first_asked(log, log.size - 1) == front { is_relay = true }
        }
      }

      expect is_performed(:relay, row, events) == is_relay
    }
  }
}
