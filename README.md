# The Waving Tube People

A row of inflatable dancers on a car lot, drawn on a canvas. A fan fills each one. It folds where
its pressure is low, the fold climbs until it whips straight, and its neighbors take the flailing
for a wave.

- **Press and hold** a dancer to pinch it. **Drag** to bend it, or to lift an arm. Each finger can
  hold a different one.
- **Tap a button** on its front to open a vent, **drag its fan** up or down, and **tap its name** to
  turn it round.
- The controls underneath do all but the bending from a keyboard, with a belt in place of your
  fingers. They also add, remove, name and color dancers. The browser remembers your row.
- The buttons in the sky show the air inside, slow the show, pause it and turn on sound. `?` lists
  the shortcuts. In dark mode it's night.

It's written in Stet, whose pages are experimental. It has only been tried in Chromium.

    stet run --watch    # serves it at http://127.0.0.1:8080
    stet prove --thorough && stet test --thorough --scripts
    stet release        # writes the site to site/dist

## The rules that it keeps

The proofs cover the whole row, of any size up to seven. They say what one tick does to it, and what
a grab, a release, a drag, a hello, a new setting, or a dancer coming or going leaves alone. Nothing
but a tick moves a dancer's air, its fold or its wave.

**Air enters only at the fan, and leaves only through openings.** Proved: all the air that a fan has
blown in is either inside its dancer or has left through an opening, and none comes in while the fan
is off. The openings are the top of the head, the two cuffs, any vent that's open, and the fan's own
grille. A fan does blow while it can outpush the air above it, and its grille spills nothing then.
Each other opening does let air out while it has any. That air spreads along the tube, and that the
grille does spill when the fan is too weak, is only tested.

**A full pinch blocks the air completely.** Proved: no air crosses a hand that's fully closed, on the
spine or on an arm, nor a fully tight belt, a kink or a fold, in either direction. A grab takes hold
of the place that it's given, and keeps closing until it's let go. At each tick, the kinks are just
those joints of the spine that are between the fan and a hand and are bent sharply enough, however
many there are. Only tested: that a hand closes within a quarter of a second, reading a bend from the
fabric and how sharp it has to be, and the air that gets past a partial pinch.

**A tube folds where its pressure is low, and the fold travels upward.** Proved: a straight tube
folds at the lowest joint that lacks the pressure to stand. One that's all but empty never stays
straight, and a firm one never folds, even in a gust. A fold climbs only when it's swollen from
below, one joint at a time, and only ends by going over the top. It does climb when everything below
it is swollen, and it sinks when a joint below it lacks pressure. Only tested: just how much pressure
a joint needs or a swelling takes, that gusts do come, and how the fabric moves.

**A dancer answers the nearest wave in the direction it faces.** Proved: a dancer replies at a tick
just when its fan is on, it isn't waving, resting or about to say a waiting hello, and the nearest
wave ahead of it is old enough to notice and hasn't had its answer. It never answers any other. On
replying it tries to wave, and its fan blows harder. A wave grows older and a rest runs out, so the
reply does come if the arm stays up for long enough, which from any place is less than half the
length of a hello. Only tested: that a dancer with enough air does get its arm up and keep it there,
and whether the tally calls the reply a mistake, and whose.

**Each wave earns at most one reply from each neighbor.** Proved: a wave begins when either hand is
high enough, and lasts until both are down. For all that time it remembers who has answered it,
whatever is done to the row, and nobody answers it twice, whichever way they turn. Reading a hand's
height from the fabric is only tested, and so are the heights that count as up and down.

**"Wave hello" waits for a dancer that's already waving.** Proved: while the fan is on, a
press either starts a hello or leaves one waiting, and a dancer keeps one at most. That's said once
the wave has finished, as soon as the arms are down and within a second in any case, and it ends
everyone's rest. It's dropped only if the fan goes off or the dancer leaves. Only tested: that the
arms do come down, what the button shows, and that a waiting hello isn't saved.

**A newcomer looks like nobody else.** Proved: a dancer that's added shares no name or color with
those already there. That there's always one of each to spare is only tested.

**No speech bubble covers another, or leaves the picture.** Proved, of the box that each one is
given. That's because each box is checked against the others on every frame, and the search panics if
none is clear. Only tested: that one always is, that the words are drawn inside it, and that it keeps
out from behind the hint and the buttons where there's room.

**Otherwise the proofs stop at the row.** That the page keeps one row, ticks it, and passes it the
right fingers and settings is only tested, in a browser. So are the drawing, the gauge, the tally,
the hints, Undo, the tabs and the saving. Nothing checks how the sound sounds. Only the bubbles' rule
relies on a check at run time. The proofs don't say that the code never panics, though generated
rough handling tests that.

motion/manners.tests also plays generated moves with three fingers on a row of seven, and compares
the replies and hellos at every tick with those of a plain model that has its own numbers.

## Clips and strings

- The tool is Hand, Clip or String, and the page opens on Hand. Fans and name plates work with every
  tool, but only Hand taps vents.
- A clip goes on any joint that a hand can take. It's a full pinch from the moment it's on, and pulls
  nothing, so it makes no kink.
- The head and each wrist can have one string, which pulls as a hand does and doesn't pinch. A spot
  that's underground or out of reach becomes the nearest that isn't. An interrupted drag ties nothing.
- An arm that a string holds up is a wave, from the same height as one that you lift, and is your
  doing. It's one wave, however long it's left.
- Putting on a clip, or tying a new string, ends everyone's rest. A rigged dancer still replies.
- Clips and strings are saved with the row, and stay until you change them or replace the row. "Set
  free" removes the chosen dancer's, with an Undo. A newcomer has none.
- The controls and the keyboard can do all of this, and finish all eight hints.

## Where the brief was silent

- A wave begins when either arm is raised. Two arms up together are one wave, which lasts until both
  are down. So a hello from a dancer whose other arm is still up earns no second reply.
- A reply is a wave too, so a hello can pass down the row.
- Every other dancer is a neighbor. A wave takes just under half a second to notice from the next
  place, and twice that from any other. While it lasts it hides those behind it, even once it's been
  answered.
- A wave remembers its answers by place. So a newcomer, or a dancer that Undo brings back, doesn't
  answer an arm that was answered from that place.
- A dancer doesn't answer while its fan is off, while it's waving, or for five seconds afterward.
  Without that rest, two who face each other would never stop. Grabbing a dancer, or starting one
  waving with "Wave hello", ends everyone's rest.
- A dancer whose hello is waiting answers nobody, even if its rest is ended before it has said it.
  The button reads "Hello waiting" while that dancer is chosen, and more presses add nothing.
- A dancer puffs up by racing its own fan, so its arm goes up only if the air can reach it. One
  that can't get its arm up still replies, since the struggle is part of the fun.
- Each kink lasts until its own joint is nearly straight, or no hand is beyond it. Arms don't kink.
- A wave is "your doing" only if you're holding up an arm. One that flails under a pinch is flailing.
- A hint is ticked off when its result is seen, except the last. That takes a reply at the back of a
  row that all faces one way, which leads, reply by reply, to a hello that you asked of the front.
- When the tabs don't all fit, they scroll sideways to show the chosen one. The page itself stays put.
- A bubble has a rim in its speaker's color, and a tail that reaches to the speaker's head. One that's
  in an older one's way moves up and holds still there, or goes down if there's no sky left.
- A dancer with no name goes by its color.
- "Start over" and removing a dancer each offer an Undo for ten seconds, which brings back the whole
  row as it was. If that takes away newer changes, from any tab, it offers those back in turn.
- "Start over" and Undo change the dancers where they stand. So in a place that remains, a wave goes
  on, and a waiting hello still comes.

## Limits

- The keyboard can't bend a dancer or lift an arm. So for someone with no pointer, the hints stop at
  "Drag a dancer's head down".
- A hello can stop short of the back if someone on the way is already waving, or answers a flail
  first. So the last hint can take a few tries.

## The code

In site/src:

| | |
|-|-|
| rules/ | The air, the folds and the waves, in whole numbers, with the claims about each. |
| motion/ | The fabric's physics, the choreography, and the row that ties them to the rules. The claims on Dancer and Lot carry the rules to the whole row. |
| picture/ | Everything that's drawn on the canvas, and where the bubbles go. |
| stage, roster, hands, keys, viewing, coach, sound | The page's state, its frame loop and its input. |
| app, deck, gauge, toolbar, help, wardrobe | The views. |
| cast, gossip, meter, reach, tricks | Plain logic for those. |

The page uses Stet's look, icons, tabs, dialog, toasts, tooltips and shortcuts. It leaves out
extra/gestures, which merges several fingers into one pan or zoom, since here each finger holds its
own dancer. The speech bubbles aren't tooltips because they're part of the picture.
