import ../rules/air { Percent }
import ../rules/anatomy { crown }
import ../rules/rig { Place, Spot }
import ../rules/settings { Vent }
import ../rules/waves { ticks_to_notice }
import ./tether
import ./vector { Vector }

fn run(edit dancer: Dancer, seconds: Int) {
  for _ in 0..seconds * ticks_per_second { dancer.tick() }
}

fn standing() -> Dancer {
  var dancer = Dancer(Settings { fan: 100 }, 1)
  run(edit dancer, 4)
  dancer
}

fn height(dancer: Dancer) -> F64 { -dancer.body.tip(crown).y }

// How many times the dancer whips straight, and how many times an arm stays up for long enough to
// be noticed, in a minute.
fn antics(fan: Percent, seed: Int) -> (Int, Int) {
  var dancer = Dancer(Settings { fan }, seed), whips = 0, waves = 0, ticks_up = 0
  for _ in 0..60 * ticks_per_second {
    was_folded = dancer.tube.fold is not none
    dancer.tick()
    if was_folded and dancer.tube.fold is none { whips += 1 }
    ticks_up = if dancer.raised_arm is none { 0 } else { ticks_up + 1 }
    if ticks_up == ticks_to_notice { waves += 1 }
  }

  (whips, waves)
}

test "at the usual fan, a dancer keeps folding and whipping straight, and throws an arm up now and then" {
  (whips, waves) = antics(60, each(1, 2, 3))
  expect 12 <= whips <= 40
  expect 3 <= waves <= 20
}

test "at full fan it gets up once and stays up, and at a low one it never gets up" {
  expect antics(100, 1).0 == 1
  expect antics(20, 1) == (0, 0)
  expect height(standing()) > 330.0
}

test "a held dancer hangs limp above the hand, and gets up when it's let go" {
  var dancer = standing()
  dancer.grips.push(Grip { pointer: 1, neck: 5, at: Vector { y: -140.0 } })
  run(edit dancer, 3)
  expect height(dancer) < 100.0
  dancer.grips.clear()
  run(edit dancer, 3)
  expect height(dancer) > 330.0
}

// The air that a neck has let through, worked out from the shape of a dancer and not from `past`.
fn air_beyond(dancer: Dancer, neck: Neck) -> Int {
  air = dancer.tube.air
  last = if neck <= 9 { 21 } else if neck <= 13 { 13 } else if neck <= 17 { 17 } else { 21 }
  air.cells[neck..=last].sum() + air.let_out[neck..=last].sum()
}

test "a hand shuts any neck of the spine or an arm in a quarter of a second, until it's let go" {
  var dancer = standing()
  neck = each(1..cell_count)
  dancer.grips.push(Grip { pointer: 1, neck, at: dancer.body.root(neck) })
  at_first = air_beyond(dancer, neck)
  for _ in 0..ticks_per_second / 4 { dancer.tick() }
  once_shut = air_beyond(dancer, neck)
  expect once_shut > at_first
  run(edit dancer, 1)
  expect air_beyond(dancer, neck) == once_shut
  dancer.grips.clear()
  run(edit dancer, 1)
  expect air_beyond(dancer, neck) > once_shut
}

test "the tighter a belt is, the less air gets past it, and none at all only when it's full" {
  flows = [0, 60, 80, 99, 100].map(belt => {
    var dancer = Dancer(Settings { fan: 100, belt }, 1)
    run(edit dancer, 4)
    air_beyond(dancer, waist)
  })

  expect every i in 1..flows.size { flows[i] < flows[i - 1] * 9 / 10 }
  expect flows[3] > 0 and flows[4] == 0
}

test "a dancer's vent lets air out just while it's open" (vent: Vent) {
  var dancer = standing()
  expect dancer.tube.air.let_out[vent.cell] == 0
  dancer.settings.toggle(vent)
  run(edit dancer, 1)
  lost = dancer.tube.air.let_out[vent.cell]
  dancer.settings.toggle(vent)
  run(edit dancer, 1)
  expect lost > firm and dancer.tube.air.let_out[vent.cell] == lost
}

test "bending a dancer double traps air between the kink and the hand" {
  var dancer = standing()
  dancer.grips.push(Grip { pointer: 1, neck: crown, at: Vector { x: 90.0, y: -20.0 } })
  run(edit dancer, 2)
  joint = dancer.kinks.first() else panic("there's no kink")
  expect dancer.tube.neck_widths(dancer.conditions())[joint] == 0
  expect dancer.tube.air.cells[joint - 1] > 2 * dancer.tube.air.cells[joint]
}

// Keeps a hand on each of these necks for two seconds, and returns whether the spine ever kinked.
// At each tick, it checks that the kinks are just the sharp bends between the fan and a hand or a
// string.
fn kinks_where_bent(edit dancer: Dancer, hands: [(Neck, Vector)]) -> Bool {
  dancer.grips = hands.map(((neck, at)) => Grip { pointer: neck, neck, at })
  tied = End.all.filter(end => dancer.settings.rig.string(end) is not none)
  necks = hands.map(((neck, _)) => neck) + tied.map(end => end.place.neck)
  joints = List.filled_by(crown, index => index + 1).filter(joint => {
    necks.any(neck => joint < neck and (neck <= crown or joint <= shoulder))
  })

  var has_kinked = false
  for _ in 0..2 * ticks_per_second {
    before = dancer.kinks
    dancer.tick()
    for joint in 1..cell_count {
      limit = if before.has(joint) { 0.4 } else { 0.62 }
      is_kink = joints.has(joint) and dancer.body.bend(joint).abs() > limit
      expect dancer.kinks.has(joint) == is_kink
      if is_kink { has_kinked = true }
    }
  }

  has_kinked
}

test "a sharp bend either way is a kink, until it's pulled straight" (side: Side) {
  var dancer = standing()
  expect kinks_where_bent(edit dancer, [(crown, Vector { x: 90.0 * side.sign, y: -20.0 })])
  _ = kinks_where_bent(edit dancer, [(crown, Vector { y: -500.0 })])
  expect dancer.kinks.is_empty()
}

// The joints that are bent so sharply that they'd be a kink by themselves.
fn sharp_joints(dancer: Dancer) -> List<Neck> {
  List
    .filled_by(crown - 1, index => Neck(index + 1))
    .filter(joint => dancer.body.bend(joint).abs() > 0.62)
}

test "no air crosses either bend of a dancer who's crumpled in two places" {
  var crumples = 0
  for seed in 0..20 {
    var dancer = Dancer(Settings {}, seed)
    run(edit dancer, 4)
    dancer.grips.push(Grip { pointer: 1, neck: crown, at: Vector { y: -112.0 } })
    run(edit dancer, 2)
    joints = sharp_joints(dancer)
    if joints.size < 2 { continue }
    crumples += 1
    before = joints.map(joint => air_beyond(dancer, joint))
    dancer.tick()
    expect joints.map(joint => air_beyond(dancer, joint)) == before
  }

  expect crumples > 0
}

// Each hand makes an arch in the fabric below it. There's no opening so far down.
test "two kinks trap the air between them, and each ends by itself or when it's let go" {
  var dancer = standing()
  lower_hand = (Neck(5), Vector { x: 60.0, y: -30.0 })
  expect kinks_where_bent(edit dancer, [lower_hand, (9, Vector { x: 110.0, y: -30.0 })])
  [low, .., high] = copy dancer.kinks else panic("there aren't two kinks")
  expect low < 5 < high
  trapped = dancer.tube.air.cells[low..high].sum()
  run(edit dancer, 1)
  expect trapped > 0 and dancer.tube.air.cells[low..high].sum() == trapped

  _ = kinks_where_bent(edit dancer, [lower_hand, (9, Vector { x: 180.0 })])
  expect dancer.kinks.has(low) and not dancer.kinks.has(high)
  dancer.grips.clear()
  dancer.tick()
  expect dancer.kinks.is_empty()
}

test "pulling an arm down kinks the spine" (side: Side) {
  var dancer = standing()
  expect kinks_where_bent(edit dancer, [(side.hand, Vector { x: 40.0 * side.sign, y: 60.0 })])
}

test "a bend above the shoulders is a kink, though another hand has an arm" (side: Side) {
  var dancer = standing()
  expect kinks_where_bent(edit dancer, [
    (side.hand, Vector { x: 60.0 * side.sign, y: -400.0 }),
    (crown, Vector { x: -20.0 * side.sign, y: -250.0 }),
  ])
}

test "wherever two hands pull, the spine kinks where it's sharply bent below either" (
  hands: [(Neck, i8, i8); 2],
) {
  var dancer = standing()
  pulls = hands.map(((neck, x, y)) => (neck, Vector { x: F64(x), y: 1.5 * F64(y) - 180.0 }))
  _ = kinks_where_bent(edit dancer, pulls)
  _ = kinks_where_bent(edit dancer, pulls[..1])
}

test "a dancer who's held still doesn't kink" {
  var dancer = Dancer(Settings {}, each(1, 2, 3))
  run(edit dancer, 3)
  dancer.grips.push(Grip { pointer: 1, neck: 7, at: Vector { y: -196.0 } })
  run(edit dancer, 3)
  expect dancer.kinks.is_empty() and dancer.tube.fold == 8
}

test "a standing dancer's arm is up before the next along would notice the first wave" {
  var dancer = Dancer(Settings { fan: 85 }, each(0..20))
  run(edit dancer, 4)
  dancer.greet()
  for _ in 1..ticks_to_notice { dancer.tick() }
  expect dancer.raised_arm is not none
}

test "a greeting raises the arm on the side that the dancer faces, and then it rests" (
  facing: Side,
) {
  var dancer = standing()
  dancer.settings.facing = facing
  dancer.greet()
  run(edit dancer, 1)
  expect dancer.raised_arm?.side == facing
  run(edit dancer, 2)
  expect not dancer.is_greeting() and not dancer.can_answer()
  run(edit dancer, 5)
  expect dancer.can_answer()
}

test "a dancer puffs up to wave" {
  var dancer = standing()
  before = dancer.tube.air.cells.sum()
  dancer.greet()
  run(edit dancer, 2)
  expect dancer.tube.air.cells.sum() > before * 5 / 4
}

// The other arm flails as it likes, and is often the higher of the two without being raised.
test "an arm that's lifted counts at once, wherever the other one is" (side: Side) {
  var dancer = Dancer(Settings { fan: 85 }, each(0..20))
  run(edit dancer, 4)
  dancer.grips.push(Grip { pointer: 1, neck: side.hand, at: Vector {} })
  for _ in 0..10 * ticks_per_second {
    // The hand bobs between the shoulders and a little above the height that counts.
    rise = 30.0 + 30.0 * (dancer.seconds * 2.0).sin()
    dancer.grips[0].at = dancer.body.tip(shoulder) + Vector { x: 60.0 * side.sign, y: -rise }
    dancer.tick()
    if dancer.body.hand_lift(side) > 45.0 { expect dancer.raised_arm is not none }
  }
}

test "a clip shuts any place from its first tick, makes no kink, and lets air by once it's off" {
  var dancer = standing()
  place = each(Place.all)
  at_first = air_beyond(dancer, place.neck)
  dancer.settings.rig.set_clip(place, true)
  for _ in 0..3 * ticks_per_second {
    dancer.tick()
    expect air_beyond(dancer, place.neck) == at_first and dancer.kinks.is_empty()
  }

  expect dancer.is_pinched()
  dancer.settings.rig.set_clip(place, false)
  run(edit dancer, 3)
  expect air_beyond(dancer, place.neck) > at_first and height(dancer) > 330.0
}

test "two clips keep the air between them with the fan off, until the vent there is opened" {
  var dancer = standing()
  upper = each(Place.upper_belly, :ribs, :lower_chest)
  lower = each(Place.thigh, :waist, :lower_belly)
  for place in [upper, lower] {
    dancer.settings.rig.set_clip(place, true)
    run(edit dancer, 1)
  }

  trapped = dancer.tube.air.cells[lower.neck..upper.neck].sum()
  dancer.settings.fan = 0
  run(edit dancer, 30)
  expect dancer.tube.air.cells[lower.neck..upper.neck].sum() == trapped
  expect dancer.tube.air.cells[lower.neck..upper.neck].all(amount => amount > firm)
  dancer.settings.toggle(:belly)
  run(edit dancer, 5)
  expect dancer.tube.air.cells[lower.neck..upper.neck].sum() < trapped / 10
  expect dancer.settings.rig.clips == [upper, lower]
}

test "a clip holds when a hand and the belt come and go at the same joint" {
  var dancer = standing()
  dancer.settings.rig.set_clip(:waist, true)
  dancer.settings.belt = 100
  at_first = air_beyond(dancer, waist)
  dancer.grips.push(Grip { pointer: 1, neck: waist, at: dancer.body.root(waist) })
  run(edit dancer, 1)
  dancer.grips.clear()
  run(edit dancer, 1)
  dancer.settings.belt = 0
  run(edit dancer, 1)
  expect air_beyond(dancer, waist) == at_first
}

test "a string holds its end at the spot, whatever the fan does, and doesn't pinch" (end: End) {
  var dancer = standing()
  dancer.settings.rig.set_string(end, Spot { x: 60, y: -350 })
  for fan in [100, 60, 0] {
    dancer.settings.fan = fan
    before = air_beyond(dancer, end.place.neck)
    run(edit dancer, 3)
    expect dancer.body.root(end.place.neck).distance_to(Vector { x: 60.0, y: -350.0 }) < 10.0
    expect not dancer.is_pinched() and (fan < 100 or air_beyond(dancer, end.place.neck) > before)
  }
}

test "wherever strings and a hand pull, the spine kinks where it's sharply bent below any" (
  strings: Strings,
  neck: Neck,
) {
  var dancer = standing()
  dancer.settings.rig.strings = strings
  _ = kinks_where_bent(edit dancer, [(neck, Vector { x: 80.0, y: -100.0 })])
  _ = kinks_where_bent(edit dancer, [])
}

test "a head that's tied by the knee stays kinked when a hand lets go, until the string is cut" (
  side: Side,
) {
  var dancer = standing()
  dancer.settings.rig.set_string(:head, Spot { x: if side == :left { -60 } else { 60 }, y: -70 })
  expect kinks_where_bent(edit dancer, [])
  for _ in 0..ticks_per_second {
    joints = copy dancer.kinks
    before = joints.map(joint => air_beyond(dancer, joint))
    dancer.tick()
    expect not joints.is_empty() and joints.map(joint => air_beyond(dancer, joint)) == before
  }

  _ = kinks_where_bent(edit dancer, [(3, dancer.body.root(3))])
  _ = kinks_where_bent(edit dancer, [])
  expect not dancer.kinks.is_empty()
  dancer.settings.rig.set_string(:head, none)
  dancer.tick()
  expect dancer.kinks.is_empty()
  run(edit dancer, 3)
  expect height(dancer) > 330.0
}

test "an arm that a string lifts is a wave from the same height as one that a hand does" {
  (end, side) = each((End.left_wrist, Side.left), (:right_wrist, :right))
  var dancer = standing()
  for rise in 240..364 {
    dancer.settings.rig.set_string(end, tether.spot_near(Vector {
      x: 50.0 * side.sign,
      y: F64(-rise),
    }))

    for _ in 0..4 {
      dancer.tick()
      if dancer.body.hand_lift(side) > 45.0 { expect dancer.raised_arm?.cause == :held }
    }
  }

  expect dancer.raised_arm?.side == side
}
