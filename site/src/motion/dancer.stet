// One dancer: its air, its fabric, the hands and strings that hold it, and whether it's saying
// hello. The rules that its claims name are spelled out in dancer_rules.stet.
import random { Rng }
import ../rules/air { firm, past }
import ../rules/anatomy { Neck, Side, cell_count, shoulder, waist }
import ../rules/fold { Gust }
import ../rules/rig { End, Spot, Strings }
import ../rules/settings { Settings }
import ../rules/tube { Conditions, Pinch, Tube, is_opening, push_of_fan }
import ../rules/waves { Seat, after_swap }
import ./arms { RaisedArm, is_tied_up }
import ./body { Body, tick_seconds, ticks_per_second }
import ./dance { Cue }
import ./mood { Mood, greeting_ticks, resting_ticks }
import ./pulling { Grip, Lead, is_below_a_pull, is_buckled }

part dancer_rules, proofs/dancer

// A waiting hello gives the arms this long to come down, once the wave before it has finished.
pub const lowering_ticks = ticks_per_second

const gusts_per_second = 3.0
const strongest_gust = 5800
const squeeze_per_tick = 4

pub type Dancer {
  pub settings: Settings,
  pub grips: List<Grip> = [],
  // These go by end, as the strings do.
  pub leads: [Lead?; 3] = [none; 3],
  pub readonly tube: Tube = Tube(),
  pub readonly body: Body,
  pub readonly mood: Mood = :idle,
  // If a hello is waiting, this is the most ticks that it still has to wait.
  pub readonly waiting_hello: Int? = none,
  pub readonly raised_arm: RaisedArm? = none,
  // If its latest greeting leads, reply by reply, to a hello that the person asked for, this is the
  // seat of the dancer that they asked.
  pub readonly asked_seat: Seat? = none,
  // Where a hand or a string has bent the spine until it buckled.
  pub readonly kinks: List<Neck> = [],
  // Each dancer's clock starts somewhere different, so that no two move in step.
  pub readonly seconds: F64,
  pub readonly fan_turns: F64 = 0.0,
  lean: Side,
  rng: Rng,
}
  claim if @mood is :greeting(left) { 1 <= left <= greeting_ticks }
  claim if @mood is :resting(left) { 1 <= left <= resting_ticks }
  // A waiting hello's time runs out a second after the wave finishes.
  claim if @waiting_hello is some(wait) {
    if @mood is :greeting(left) {
      wait == left + lowering_ticks
    } else {
      0 <= wait <= lowering_ticks
    }
  }
  // Air and folds move only with time.
  claim every method except [tick, move_air] { @tube == old @tube }

pub fn Dancer.new(settings: Settings, seed: Int) -> Dancer {
  var rng = random.new(seed)
  lean = pick_side(edit rng)
  seconds = rng.float() * 1000.0
  Dancer { settings, body: Body(lean), seconds, lean, rng }
}

fn pick_side(edit rng: Rng) -> Side {
  if rng.chance(0.5) { :left } else { :right }
}

pub fn Dancer.is_greeting(self) -> Bool { @mood is :greeting(_) }

pub fn Dancer.is_pinched(self) -> Bool {
  @settings.belt == 100
    or not @settings.rig.clips.is_empty()
    or @grips.any(grip => grip.tightness == 100)
}

// Where each string is pulling now. One that's being led goes back to its spot if it's dropped.
pub fn Dancer.strings(self) -> Strings {
  claim every end: End {
    match @leads[Int(end)] {
      some(lead) => result[Int(end)] == lead.spot
      none => result[Int(end)] == @settings.rig.string(end)
    }
  }

  [@string(:head), @string(:left_wrist), @string(:right_wrist)]
}

pub fn Dancer.string(self, end: End) -> Spot? {
  if @leads[Int(end)] is some(lead) { lead.spot } else { @settings.rig.string(end) }
}

pub fn Dancer.can_answer(self) -> Bool {
  @mood == :idle and @settings.fan > 0 and @waiting_hello is none
}

pub fn Dancer.can_greet(self) -> Bool {
  not @is_greeting() and @settings.fan > 0 and @waiting_hello is none
}

pub fn Dancer.greet(edit self, asked_seat: Seat? = none) {
  claim every before: Dancer { has_ticked(before, self) == has_ticked(before, old self) }
  claim @mood == :greeting(greeting_ticks)

  @mood = :greeting(greeting_ticks)
  @waiting_hello = none
  @asked_seat = asked_seat
}

// Keeps a hello for when the wave that's under way has finished.
pub fn Dancer.keep_hello(edit self) {
  if @mood is :greeting(left) and @settings.fan > 0 { @waiting_hello = left + lowering_ticks }
}

pub fn Dancer.is_hello_due(self) -> Bool {
  @waiting_hello is some(wait) and not @is_greeting() and (wait == 0 or @raised_arm is none)
}

pub fn Dancer.adjust(edit self, settings: Settings) {
  @settings = settings
  if settings.fan == 0 { @waiting_hello = none }
}

pub fn Dancer.perk_up(edit self) {
  claim every before: Dancer { has_ticked(before, self) == has_ticked(before, old self) }

  if @mood is :resting(_) { @mood = :idle }
}

// The dancer that was asked to say hello may be one of two who have changed places.
pub fn Dancer.see_swap(edit self, a: Seat, b: Seat) {
  if @asked_seat is some(seat) { @asked_seat = after_swap(seat, a, b) }
}

// A kink that a hand or a string has bent into the spine shuts it as surely as a pinch does.
pub fn Dancer.conditions(self) -> Conditions {
  claim result.settings == @settings and result.is_puffing == (@mood is :greeting(_))

  // The pinches are the hands, the kinks and the clips, wherever they are, and nothing else.
  claim every pinch: Pinch {
    result.pinches.has(pinch)
      == ((any grip in @grips {
        grip.neck == pinch.neck and grip.tightness == pinch.tightness
      }) or (pinch.tightness == 100 and (@kinks.has(pinch.neck) or is_clipped(self, pinch.neck))))
  }

  var pinches = @grips.map(grip => Pinch { neck: grip.neck, tightness: grip.tightness })
  for neck in @kinks { pinches.push(Pinch { neck, tightness: 100 }) }
  for clip in @settings.rig.clips { pinches.push(Pinch { neck: clip.neck, tightness: 100 }) }
  Conditions { settings: @settings, pinches, is_puffing: @is_greeting() }
}

pub fn Dancer.tick(edit self) {
  claim has_ticked(old self, self)
  claim @settings == old @settings
  claim ticks_busy(self) == max(ticks_busy(old self) - 1, 0)
  claim @waiting_hello == wait_after_tick(old self)

  // However a dancer moves under its string, its wave can't end while that arm is above its
  // shoulders.
  claim every side: Side {
    if is_tied_up(old @raised_arm, side)
        and @string(rig.wrist(side)) is not none
        and @body.hand_lift(side) > 0.0 {
      is_tied_up(@raised_arm, side)
    }
  }

  // Clips can't buckle a dancer: only a hand or a string can.
  claim if @grips.is_empty() and (every end: End { @string(end) is none }) { @kinks.is_empty() }

  // No gust is enough to fold a firm tube.
  claim if old @tube.fold is none and (every amount in @tube.air.cells { amount >= firm }) {
    @tube.fold is none
  }

  @move_air()
  @move_fabric()
  @raised_arm = arms.after_tick(@raised_arm, @body, @grips, @strings(), @mood)
  @count_down()
}

// The fan turns and the hands squeeze, and then the air goes wherever it can.
fn Dancer.move_air(edit self) {
  claim pinches_block(old self, self) and is_airtight(old self, self) and air_flows(old self, self)

  @fan_turns += F64(@settings.fan) * (if @is_greeting() { 0.0005 } else { 0.0003 })
  for edit grip in @grips { grip.tightness = min(grip.tightness + squeeze_per_tick, 100) }
  gust = @next_gust()
  conditions = Conditions { ..@conditions(), gust }
  proof pinches_are_given(self)
  @tube.tick(conditions)
}

fn Dancer.move_fabric(edit self) {
  @seconds += tick_seconds
  if @tube.fold is none { @lean = pick_side(edit @rng) }
  strings = @strings()
  @body.tick(dance.poses(@tube, @cue()), pulling.pulls_of(@grips, strings))
  @kinks = pulling.find_kinks(@body, @grips, strings, @kinks)
}

fn Dancer.count_down(edit self) {
  @mood = mood.after_tick(@mood)
  if @waiting_hello is some(wait) { @waiting_hello = max(wait - 1, 0) }
}

fn Dancer.next_gust(edit self) -> Gust? {
  claim if result is some(gust) { gust.force < strongest_gust }

  if not @rng.chance(gusts_per_second * tick_seconds) { return none }
  Gust { joint: 2 + @rng.below(7), force: @rng.below(strongest_gust) }
}

fn Dancer.cue(self) -> Cue {
  Cue {
    seconds: @seconds,
    lean: @lean,
    kinks: @kinks,
    chest_angle: @body.angle(shoulder),
    waving_arm: if @is_greeting() { @settings.facing } else { none },
    seconds_waving: if @mood is :greeting(left) {
      F64(greeting_ticks - left) * tick_seconds
    } else {
      0.0
    },
    has_hello_waiting: @waiting_hello is not none,
  }
}
