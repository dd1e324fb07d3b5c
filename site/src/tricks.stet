// The things to try, in the order that the page suggests them, and how each is spotted.
import json { Json }
import ./motion/dancer { Dancer }
import ./motion/lot { Event, Lot, Reply }
import ./rules/air { firm }
import ./rules/anatomy { Cell, Side, cell_before, cell_count, crown }

// A cell that has drained keeps a trace of air, which is far less than this.
const least_trapped = firm / 20

pub table Trick | hint: Str                                   | lesson: Str {
  pinch         | "Press and hold a dancer to pinch it."      | "No air gets past a full pinch. Let go, and watch the fold climb."
  bend          | "Drag a dancer's head down until it kinks." | "A kink traps air just as a pinch does."
  vent          | "Tap a button on a dancer to open a vent."  | "A vent lets pressure out, so the tube folds sooner."
  gale          | "Drag a fan upward, all the way."           | "The more pressure a tube has, the stiffer it stands."
  prank         | "Hold up a wrist in front of a neighbor."   | "Fooled! But one wave only ever earns one reply from each neighbor."
  trap          | "Trap air between two clips, the higher one first." | "That air stays put, even with the fan off."
  tie           | "Tie an arm up until a neighbor answers."   | "However long you leave it tied up, it's only one wave."
  relay         | "Turn everyone one way, then wave from the front." | "The hello reached the end of the line."
}

pub Trick is Json

pub fn is_performed(trick: Trick, row: Lot, events: [Event]) -> Bool {
  match trick {
    :pinch => row.dancers.any(dancer => dancer.is_pinched())
    :bend => row.dancers.any(dancer => not dancer.kinks.is_empty())
    :vent => row.dancers.any(dancer => not dancer.settings.open_vents.is_empty())
    :gale => row.dancers.any(dancer => dancer.settings.fan == 100)
    :prank => events.any(event => event is :replied(reply) and reply.cause == :held)
    :trap => row.dancers.any(traps_air)
    :tie => events.any(event => event is :replied(reply) and answers_string(row, reply))
    :relay => events.any(event => event is :replied(reply) and ends_relay(row, reply))
  }
}

// Clips cut a dancer into stretches. One with no opening has a clip at every end.
fn traps_air(dancer: Dancer) -> Bool {
  clips = dancer.settings.rig.clips
  if clips.size < 2 { return false }

  // A stretch goes by its first cell. The one on the fan has the grille.
  var stretches: [Cell; cell_count] = [0; cell_count]
  for neck in 1..cell_count {
    stretches[neck] = if clips.any(clip => clip.neck == neck) {
      neck
    } else {
      stretches[cell_before(neck)]
    }
  }

  openings: List<Cell> = [0, crown, Side.left.hand, Side.right.hand]
  leaky =
    (openings + dancer.settings.open_vents.map(vent => vent.cell)).map(cell => stretches[cell])
  any cell, stretch in stretches {
    not leaky.has(stretch) and dancer.tube.air.cells[cell] >= least_trapped
  }
}

fn answers_string(row: Lot, reply: Reply) -> Bool {
  raised = row.dancers[reply.to].raised_arm else return false
  reply.cause == :held and not raised.tied_up.is_empty()
}

fn ends_relay(row: Lot, reply: Reply) -> Bool {
  facing = row.dancers[reply.from].settings.facing
  last = row.dancers.size - 1
  (front, back) = if facing == :left { (0, last) } else { (last, 0) }
  reply.from == back
    and row.dancers[back].asked_seat == front
    and row.dancers.all(dancer => dancer.settings.facing == facing)
}
