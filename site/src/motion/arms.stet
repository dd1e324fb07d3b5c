// A dancer's wave: when it begins and ends, and whose doing it is.
import ../rules/anatomy { Side, arm_of }
import ../rules/rig { Strings }
import ./body { Body }
import ./mood { Mood, greeting_ticks }
import ./pulling { Grip }

// An arm is up once its hand is this far above the shoulders, until it sinks below the second
// height. The gap stops one wobbly wave from counting as several.
const raised_height = 78.0
const lowered_height = 30.0

// A person who lifts an arm needn't get it as high.
const lifted_height = 45.0

// A dancer bobs under its string for as long as it's left, and would soon bob across the usual gap.
// So an arm that's been tied up stays up until it sinks below the shoulders.
const tied_down_height = 0.0

// Why an arm is really up.
pub type Cause = flailing | held | greeting

// A wave that's going on. A dancer has just one, however many of its arms are up.
pub data RaisedArm {
  // If both arms are up, this is the higher one.
  side: Side,
  // The arms that a string is holding up.
  tied_up: List<Side>,
  // Whether it began during the greeting that was going on at the latest tick.
  began_in_greeting: Bool,
  cause: Cause,
}

// The wave that a body shows now that it has moved, given the one that it showed `before`.
pub fn after_tick(
  before: RaisedArm?,
  body: Body,
  grips: [Grip],
  strings: Strings,
  mood: Mood,
) -> RaisedArm? {
  claim is_wave_right(before, result, body, grips, strings)
  claim is_blame_right(before, result, body, grips, mood)

  tied_up = find_tied_up(before, body, strings)
  side = try find_raised_side(body, grips, tied_up, before is not none)
  is_held_up = not tied_up.is_empty()
    or Side.all.any(arm => is_in_hand(arm, grips) and body.hand_lift(arm) > lowered_height)

  // A greeting that's only just starting didn't begin a wave that was already up.
  is_greeting = mood is :greeting(_)
  began_in_greeting = is_greeting and match before {
    some(raised) => raised.began_in_greeting and mood != :greeting(greeting_ticks)
    none => true
  }

  is_meant = is_greeting or before?.cause == :greeting
  cause = cause_of(began_in_greeting, is_held_up, is_meant)
  RaisedArm { side, tied_up, began_in_greeting, cause }
}

// An arm that's held up is the person's doing, except during a greeting that began the wave. Any
// other is meant once its dancer has greeted with it.
table cause_of(began_in_greeting: Bool, is_held_up: Bool, is_meant: Bool) -> Cause {
  true  | _     | _     => :greeting
  false | true  | _     => :held
  false | false | true  => :greeting
  false | false | false => :flailing
}

fn find_tied_up(before: RaisedArm?, body: Body, strings: Strings) -> List<Side> {
  claim every side: Side {
    result.has(side) == string_holds_up(side, body, strings, is_tied_up(before, side))
  }

  Side.all.filter(side => {
    was_tied_up = before is some(raised) and raised.tied_up.has(side)
    needed = if was_tied_up { tied_down_height } else { lifted_height }
    strings[Int(rig.wrist(side))] is not none and body.hand_lift(side) > needed
  })
}

fn find_raised_side(body: Body, grips: [Grip], tied_up: [Side], was_waving: Bool) -> Side? {
  claim (result is not none) == (not tied_up.is_empty() or shows_wave(body, grips, was_waving))

  // The lower arm can be up when the higher one isn't, if a person is lifting it.
  higher = if body.hand_lift(:left) > body.hand_lift(:right) { Side.left } else { Side.right }
  for side in [higher, higher.opposite()] {
    needed = height_needed(was_waving, is_in_hand(side, grips))
    if tied_up.has(side) or body.hand_lift(side) > needed { return side }
  }

  none
}

table height_needed(was_waving: Bool, is_held: Bool) -> F64 {
  true  | _     => lowered_height
  false | true  => lifted_height
  false | false => raised_height
}

fn is_in_hand(side: Side, grips: [Grip]) -> Bool { grips.any(grip => arm_of(grip.neck) == side) }

// What follows are the rules that the claims name. Keep them apart from the code that they check.

// A wave goes on just while a string holds an arm up, or an arm is high enough by itself.
pub spec fn is_wave_right(
  before: RaisedArm?,
  after: RaisedArm?,
  body: Body,
  grips: [Grip],
  strings: Strings,
) -> Bool {
  (every side: Side {
    is_tied_up(after, side) == string_holds_up(side, body, strings, is_tied_up(before, side))
  })
    and (after is not none)
      == ((any side: Side { is_tied_up(after, side) })
        or shows_wave(body, grips, before is not none))
}

// A wave that's held up is meant just while its dancer is in the greeting that began it, and is
// otherwise put down to the person. No other wave is.
pub spec fn is_blame_right(
  before: RaisedArm?,
  after: RaisedArm?,
  body: Body,
  grips: [Grip],
  mood: Mood,
) -> Bool {
  raised = after else return true
  began_in_greeting = mood is :greeting(ticks_left)
    and (before is none or (before?.began_in_greeting == true and ticks_left != greeting_ticks))
  raised.began_in_greeting == began_in_greeting
    and if person_holds_up(raised, body, grips) {
      raised.cause == (if began_in_greeting { :greeting } else { :held })
    } else {
      raised.cause != :held
    }
}

pub spec fn is_tied_up(wave: RaisedArm?, side: Side) -> Bool {
  wave is some(raised) and raised.tied_up.has(side)
}

// Whether a string holds an arm up. That begins at the same height as with a hand.
spec fn string_holds_up(side: Side, body: Body, strings: Strings, was_tied_up: Bool) -> Bool {
  opaque

  strings[Int(rig.wrist(side))] is not none
    and body.hand_lift(side) > (if was_tied_up { tied_down_height } else { lifted_height })
}

// A wave begins when either arm is raised, and lasts until both are down.
spec fn shows_wave(body: Body, grips: [Grip], was_waving: Bool) -> Bool {
  opaque

  any side: Side {
    lift = body.hand_lift(side)
    is_held = any grip in grips { side.upper_arm <= grip.neck <= side.hand }
    if was_waving {
      lift > lowered_height
    } else {
      lift > raised_height or (is_held and lift > lifted_height)
    }
  }
}

// Whether a string has an arm up, or a hand is on an arm that's up.
spec fn person_holds_up(raised: RaisedArm, body: Body, grips: [Grip]) -> Bool {
  any side: Side {
    raised.tied_up.has(side)
      or (body.hand_lift(side) > lowered_height
        and any grip in grips { side.upper_arm <= grip.neck <= side.hand })
  }
}
