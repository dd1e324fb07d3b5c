// A plain model of the row's manners, written from README.md. It's told what the person does, and
// sees only how high each hand is. Its numbers are its own, and not the row's constants.
import ../rules/air { Percent }
import ../rules/anatomy { Side }
import ../rules/rig { End, Place, Rig, Spot }
import ../rules/settings { Settings }
import ../rules/waves { Seat }
import ./arms { Cause }
import ./body { ticks_per_second }
import ./dancer { Dancer }
import ./lot { Lot, Reply, position }
import ./vector { Vector }

data Watched {
  // Answers go by this. A newcomer has that of the last to leave its place.
  badge: Int,
  facing: Side,
  fan: Percent,
  rig: Rig = Rig {},
  // Ticks until it has finished waving and resting.
  busy: Int = 0,
  // Whether a hello is waiting, and how long it has waited since the wave before it finished.
  is_waiting: Bool = false,
  ticks_waited: Int = 0,
  // How long it has had an arm up, whether it meant to or a finger has it, and who has answered.
  ticks_up: Int? = none,
  means_it: Bool = false,
  is_lifted: Bool = false,
  tied_up: List<Side> = [],
  answered_by: List<Int> = [],
}

data Hold { finger: Int, seat: Int, arm: Side? }
data Model { row: List<Watched> = [], holds: List<Hold> = [], spare_badges: List<Int> = [] }

const model_rest = 600
const model_wave = 270

fn Model.end_rests(edit self) {
  for edit watched in @row {
    if watched.busy <= model_rest { watched.busy = 0 }
  }
}

fn Model.is_waving(self, seat: Int) -> Bool { @row[seat].busy > model_rest }

fn Model.say_hello(edit self, seat: Int) {
  @end_rests()
  @row[seat].busy = model_wave + model_rest
  @row[seat].is_waiting = false
  @row[seat].ticks_waited = 0
}

fn Model.press_hello(edit self, seat: Int) {
  if @row[seat].fan == 0 or @row[seat].is_waiting { return }
  if @is_waving(seat) { @row[seat].is_waiting = true } else { @say_hello(seat) }
}

fn wrist_on(side: Side) -> End {
  if side == :left { :left_wrist } else { :right_wrist }
}

fn Model.watch_arms(edit self, seat: Int, dancer: Dancer) {
  was_up = @row[seat].ticks_up is not none
  tied_up = Side.all.filter(side => {
    @row[seat].rig.string(wrist_on(side)) is not none
      and dancer.body.hand_lift(side) > (if @row[seat].tied_up.has(side) { 0.0 } else { 45.0 })
  })

  is_tied_up = not tied_up.is_empty()
  is_up = is_tied_up or Side.all.any(side => {
    is_held = @holds.any(hold => hold.seat == seat and hold.arm == side)
    dancer.body.hand_lift(side) > (if was_up { 30.0 } else if is_held { 45.0 } else { 78.0 })
  })

  is_lifted = is_tied_up or @holds.any(hold => {
    hold.seat == seat and hold.arm is some(side) and dancer.body.hand_lift(side) > 30.0
  })

  edit watched = @row[seat]
  watched.is_lifted = is_lifted
  watched.ticks_up = if is_up { (watched.ticks_up else -1) + 1 } else { none }
  watched.tied_up = tied_up
  is_greeting = watched.busy > model_rest
  if is_greeting { watched.means_it = true }

  // An arm that's held up is the person's doing, unless its wave is no older than this greeting.
  ticks_greeting = model_wave + model_rest - watched.busy
  began_it = is_greeting and watched.ticks_up is some(age) and age <= ticks_greeting
  if not is_up or (is_lifted and not began_it) { watched.means_it = false }
  if not is_up { watched.answered_by.clear() }
  watched.busy = max(watched.busy - 1, 0)
}

fn Model.reply_from(edit self, seat: Int) -> Reply? {
  if @row[seat].busy > 0 or @row[seat].fan == 0 or @row[seat].is_waiting { return none }
  wavers = List.filled_by(@row.size, other => other).filter(other => {
    is_ahead = if @row[seat].facing == :left { other < seat } else { other > seat }
    is_ahead and @row[other].ticks_up is not none
  })

  waver = try wavers.min_by(other => (other - seat).abs())
  has_noticed = (try @row[waver].ticks_up) >= (if (waver - seat).abs() == 1 { 56 } else { 112 })
  badge = @row[seat].badge
  if not has_noticed or @row[waver].answered_by.has(badge) { return none }
  @row[waver].answered_by.push(badge)
  @row[seat].busy = model_wave + model_rest
  is_held = @row[waver].is_lifted
  cause = if @row[waver].means_it { Cause.greeting } else if is_held { :held } else { :flailing }
  Reply { from: seat, to: waver, cause }
}

fn Model.tick(edit self, dancers: [Dancer]) -> List<Reply> {
  for seat, dancer in dancers { @watch_arms(seat, dancer) }
  var replies = List<Reply>()
  for seat in 0..@row.size {
    if @reply_from(seat) is some(reply) { replies.push(reply) }
  }

  for seat in 0..@row.size {
    if not @row[seat].is_waiting or @is_waving(seat) { continue }
    if @row[seat].ticks_up is none or @row[seat].ticks_waited == 120 {
      @say_hello(seat)
    } else {
      @row[seat].ticks_waited += 1
    }
  }

  replies
}

type Finger = Int where 1 <= it <= 3

type Move =
  | lift(Finger, Seat, Side)
  | lower(Finger, Seat, Side)
  | pinch(Finger, Seat)
  | let_go(Finger)
  | tie(Seat, Side, Spot)
  | tie_high(Seat, Side)
  | clip(Seat, Place)
  | set_free(Seat)
  | hello(Seat)
  | hello_twice(Seat)
  | turn(Seat)
  | switch_fan(Seat)
  | add(Side)
  | remove
  | change_places(Seat, Side)

fn play(move: Move, edit lot: Lot, edit model: Model) {
  size = model.row.size
  match move {
    :lift(finger, seat, side) =>
      hold(Hold { finger, seat: seat % size, arm: side }, 500.0, edit lot, edit model)
    :lower(finger, seat, side) =>
      hold(Hold { finger, seat: seat % size, arm: side }, 200.0, edit lot, edit model)
    :pinch(finger, seat) =>
      hold(Hold { finger, seat: seat % size, arm: none }, 168.0, edit lot, edit model)
    :let_go(finger) => {
      lot.release(finger)
      model.holds.retain(held => held.finger != finger)
    }
    :tie(seat, side, spot) => {
      if model.row[seat % size].rig.string(wrist_on(side)) is none { model.end_rests() }
      model.row[seat % size].rig.set_string(wrist_on(side), spot)
    }
    :clip(seat, place) => {
      was_on = model.row[seat % size].rig.clips.has(place)
      if not was_on { model.end_rests() }
      model.row[seat % size].rig.set_clip(place, not was_on)
    }
    :tie_high(seat, side) => play(:tie(seat, side, Spot { x: 0, y: -350 }), edit lot, edit model)
    :set_free(seat) => model.row[seat % size].rig = Rig {}
    :hello(seat) => {
      lot.greet(seat % size)
      model.press_hello(seat % size)
    }
    :hello_twice(seat) => for _ in 0..2 { play(:hello(seat), edit lot, edit model) }
    :turn(seat) => {
      edit watched = model.row[seat % size]
      watched.facing = if watched.facing == :left { :right } else { :left }
    }
    :switch_fan(seat) => {
      edit watched = model.row[seat % size]
      watched.fan = if watched.fan == 0 { 85 } else { 0 }
      watched.is_waiting = false
      watched.ticks_waited = 0
    }
    :add(facing) => {
      lot.add(Settings { facing }, size)
      if model.spare_badges.pop() is some(badge) {
        model.row.push(Watched { badge, facing, fan: 60 })
      }
    }
    :remove => if size > 1 {
      lot.remove_last()
      model.spare_badges.push(model.row.remove(size - 1).badge)
      model.holds.retain(held => held.seat != size - 1)
    }
    :change_places(seat, side) => {
      (from, to) = (seat % size, seat % size + (if side == :left { -1 } else { 1 }))
      if 0 <= to < size {
        lot.swap(from, to)
        mover = model.row.remove(from)
        model.row.insert(to, mover)
        model.holds.retain(held => held.seat != from and held.seat != to)
        model.end_rests()
      }
    }
  }

  for seat, watched in model.row {
    lot.adjust(seat, Settings { fan: watched.fan, facing: watched.facing, rig: watched.rig })
  }
}

fn hold(held: Hold, height: F64, edit lot: Lot, edit model: Model) {
  neck = held.arm?.hand else 6
  lot.grab(held.finger, held.seat, neck, position(held.seat) + Vector { y: -height })
  model.end_rests()
  model.holds.retain(other => other.finger != held.finger)
  model.holds.push(held)
}

test "whatever three fingers do to a row of seven, its replies and hellos are the model's, tick for tick" (
  facings: [Side; 7],
  seed: u8,
  moves: [Move; 10],
) {
  set_time_limit(120s)
  var lot = Lot(), model = Model {}
  for seat, facing in facings {
    fan = 60 + 5 * ((seed + seat * 3) % 8)
    lot.add(Settings { fan, facing }, seed + seat * 256)
    model.row.push(Watched { badge: seat, facing, fan })
  }

  for move in moves {
    agree(edit lot, edit model, ticks_per_second)
    play(move, edit lot, edit model)
  }

  // This is long enough for a rest to run out.
  agree(edit lot, edit model, 8 * ticks_per_second)
}

type Handling = lift(Side) | tie(Side) | let_go | hello

// The neighbor has its back turned until the end, so it's rested, and answers whatever is up then.
fn look_after(steps: [(Handling, u8)]) {
  var lot = Lot(), model = Model {}
  for seat in 0..2 {
    lot.add(Settings { fan: 100, facing: :right }, seat)
    model.row.push(Watched { badge: seat, facing: :right, fan: 100 })
  }

  agree(edit lot, edit model, 3 * ticks_per_second)
  for (handling, ticks) in steps {
    moves: List<Move> = match handling {
      :lift(side) => [:lift(1, 0, side)]
      :tie(side) => [:tie_high(0, side)]
      :let_go => [:let_go(1), :set_free(0)]
      :hello => [:hello(0)]
    }

    for move in moves { play(move, edit lot, edit model) }
    agree(edit lot, edit model, ticks)
  }

  play(:turn(1), edit lot, edit model)
  agree(edit lot, edit model, ticks_per_second)
}

test "however hands, strings and hellos take turns at an arm, a reply is blamed as the model says" (
  steps: [(Handling, u8); 5],
) {
  look_after(steps)
}

test "a hello that only joins a wave doesn't excuse a hand or a string that then takes it over" {
  takeover = each(Handling.lift(:right), :tie(:right))
  look_after([(:lift(:left), 120), (:hello, 100), (:let_go, 20), (takeover, 20)])
}

fn agree(edit lot: Lot, edit model: Model, ticks: Int) {
  for _ in 0..ticks {
    replies = lot.tick().filter_map(event => if event is :replied(reply) { reply } else { none })
    expect replies == model.tick(lot.dancers)
    for seat, dancer in lot.dancers { expect dancer.is_greeting() == model.is_waving(seat) }
  }
}
