// The hands and strings that pull on a dancer, and the kinks that they bend into its spine.
import ../rules/air { Percent }
import ../rules/anatomy { Neck, crown, shoulder }
import ../rules/rig { End, Spot, Strings }
import ./body { Body, Pull }
import ./tether
import ./vector { Vector }

// A spine that's pulled kinks at this many radians, and stays so until it's nearly straight. The
// gap stops a wobble from opening and shutting it.
const kinked_bend = 0.62
const unkinked_bend = 0.4

// A finger or a mouse that has hold of a neck.
pub data Grip { pointer: Int, neck: Neck, at: Vector, tightness: Percent = 0 }

// A string that a finger or a mouse is taking somewhere, and has yet to tie.
pub data Lead { pointer: Int, spot: Spot }

spec fn is_below(joint: Neck, neck: Neck) -> Bool {
  joint < neck and (neck <= crown or joint <= shoulder)
}

// Whether a joint of the spine lies between the fan and some hand or string.
pub spec fn is_below_a_pull(joint: Neck, grips: [Grip], strings: Strings) -> Bool {
  (any grip in grips { is_below(joint, grip.neck) })
    or (any end: End {
      strings[Int(end)] is not none and is_below(joint, end.place.neck)
    })
}

// Whether a joint is between the fan and a hand or a string, and is bent sharply enough to become
// or stay a kink. No other joint has a say in it.
pub spec fn is_buckled(
  joint: Neck,
  body: Body,
  grips: [Grip],
  strings: Strings,
  was_kink: Bool,
) -> Bool {
  opaque

  joint <= crown
    and is_below_a_pull(joint, grips, strings)
    and body.bend(joint).abs() > (if was_kink { unkinked_bend } else { kinked_bend })
}

// A string pulls just as a hand does.
pub fn pulls_of(grips: [Grip], strings: Strings) -> List<Pull> {
  claim every joint: Neck {
    (any pull in result { is_below(joint, pull.neck) }) == is_below_a_pull(joint, grips, strings)
  }

  var pulls = grips.map(grip => Pull { neck: grip.neck, to: grip.at })
  for end in End.all {
    if strings[Int(end)] is some(spot) {
      pulls.push(Pull { neck: end.place.neck, to: tether.point_of(spot) })
    }
  }

  pulls
}

// The kinks in a body that has just moved, given those that it had `before`.
pub fn find_kinks(body: Body, grips: [Grip], strings: Strings, before: [Neck]) -> List<Neck> {
  claim every joint in result { is_below_a_pull(joint, grips, strings) }
  claim result.is_empty() or not grips.is_empty() or any end: End { strings[Int(end)] is not none }
  claim every joint: Neck {
    result.has(joint) == is_buckled(joint, body, grips, strings, before.has(joint))
  }

  // An arm's number is higher than the head's, but it only pulls on the spine as far as the
  // shoulders.
  pulls = pulls_of(grips, strings)
  furthest =
    pulls.map(pull => if pull.neck > crown { shoulder + 1 } else { pull.neck }).max() else return []
  var kinks = List<Neck>()
  for joint in 1..furthest {
    invariant every other: Neck {
      kinks.has(other)
        == (other < joint and is_buckled(other, body, grips, strings, before.has(other)))
    }

    needed = if before.has(Neck(joint)) { unkinked_bend } else { kinked_bend }
    if body.bend(joint).abs() > needed { kinks.push(joint) }
  }

  kinks
}
