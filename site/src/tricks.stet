// The things to try, in the order that the page suggests them, and how each is spotted.
import json { Json }
import ./motion/lot { Event, Lot, Reply }

pub table Trick | hint: Str                                   | lesson: Str {
  pinch         | "Press and hold a dancer to pinch it."      | "No air gets past a full pinch. Let go, and watch the fold climb."
  bend          | "Drag a dancer's head down until it kinks." | "A kink traps air just as a pinch does."
  vent          | "Tap a button on a dancer to open a vent."  | "A vent lets pressure out, so the tube folds sooner."
  gale          | "Drag a fan upward, all the way."           | "The more pressure a tube has, the stiffer it stands."
  prank         | "Hold up an arm in front of a neighbor."    | "Fooled! But one wave only ever earns one reply from each neighbor."
  relay         | "Turn everyone one way, then wave from the front." | "The hello reached the end of the line."
}

pub Trick is Json

pub fn is_performed(trick: Trick, row: Lot, events: [Event]) -> Bool {
  match trick {
    :pinch => row.dancers.any(dancer => dancer.is_pinched())
    :bend => row.dancers.any(dancer => not dancer.kinks.is_empty())
    :vent => row.dancers.any(dancer => not dancer.settings.open_vents.is_empty())
    :gale => row.dancers.any(dancer => dancer.settings.fan == 100)
    :prank => events.any(event => event is :replied(reply) and reply.cause == :held)
    :relay => events.any(event => event is :replied(reply) and ends_relay(row, reply))
  }
}

fn ends_relay(row: Lot, reply: Reply) -> Bool {
  facing = row.dancers[reply.from].settings.facing
  last = row.dancers.size - 1
  (front, back) = if facing == :left { (0, last) } else { (last, 0) }
  reply.from == back
    and row.dancers[back].asked_seat == front
    and row.dancers.all(dancer => dancer.settings.facing == facing)
}
