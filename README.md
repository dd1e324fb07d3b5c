# The Waving Tube People

A row of inflatable dancers on a car lot, drawn on a canvas. A fan fills each one. It folds where
its pressure is low, the fold climbs until it whips straight, and its neighbors take the flailing
for a wave.

- **Press and hold** a dancer to pinch it. **Drag** to bend it, or to lift an arm. Each finger can
  hold a different one.
- **Tap a button** on its front to open a vent, **drag its fan** up or down, and **tap its name** to
  turn it round.
- The controls underneath do all but the bending from a keyboard, with a belt in place of your
  fingers. They also add, remove, name and color dancers. The browser remembers your row.
- The buttons in the sky show the air inside, slow the show, pause it and turn on sound. `?` lists
  the shortcuts. In dark mode it's night.

It's written in Stet, whose pages are experimental. It has only been tried in Chromium.

    stet run --watch    # serves it at http://127.0.0.1:8080
    stet prove --thorough && stet test --thorough --scripts
    stet release        # writes the site to site/dist

## The rules that it keeps

**Air enters only at the fan, and leaves only through openings.** Proved: all the air that a fan has
blown in is either inside its dancer or has left through an opening, and none comes in while the fan
is off. The openings are the top of the head, the two cuffs, any vent that's open, and the fan's own
grille. That air does spread and does leave, and that it only spills from the grille when the fan is
too weak to hold it in, is only tested.

**A full pinch blocks the air completely.** Proved: no air crosses a full pinch, a fully tight belt
or a fold, in either direction. Turning a finger or a sharp bend into a pinch is only tested, and so
is the air that gets past a partial one.

**A tube folds where its pressure is low, and the fold travels upward.** Proved: an empty tube never
stays straight, and a firm one never folds without a gust. A fold climbs only when it's swollen from
below, one joint at a time, and only ends by going over the top. It does climb when everything below
it is swollen. That it sinks again if the air below runs out is only tested, and so is how
the fabric moves.

**A dancer answers the nearest wave in the direction it faces.** Proved: a dancer who looks ahead
answers just when the nearest wave is old enough to notice and it hasn't answered that one yet. It
never answers any other. Spotting a raised arm, having each dancer look the way that it faces, and
the puff and wave that follow are only tested.

**Each wave earns at most one reply from each neighbor.** Proved: a wave remembers who has answered
it for as long as the arm is reported to be up, and nobody answers it twice, whichever way they turn.

The drawing, the gestures, the gauge, the tally and the saving are tested in a browser. Nothing
checks how the sound sounds.

## Where the brief was silent

- A wave begins when either arm is raised. Two arms up together are one wave, which lasts until both
  are down. So a hello from a dancer whose other arm is still up earns no second reply.
- A reply is a wave too, so a hello can pass down the row.
- Every other dancer is a neighbor. A wave takes about half a second to notice for each place that
  it's away. While it lasts it hides those behind it, even once it's been answered.
- A dancer doesn't answer while its fan is off, while it's waving, or for five seconds afterward.
  Without that rest, two who face each other would never stop. Grabbing a dancer or pressing
  "Wave hello" ends everyone's rest.
- A dancer puffs up by racing its own fan. So one that's pinched below the shoulders still says
  hello, but can't lift its arm.

## The code

In site/src:

| | |
|-|-|
| rules/ | The air, the folds and the waves, in whole numbers. The rules above are proved here. |
| motion/ | The fabric's physics, the choreography, and the row that ties them to the rules. |
| picture/ | Everything that's drawn on the canvas. |
| stage, roster, hands, keys, viewing, coach, sound | The page's state, its frame loop and its input. |
| app, deck, gauge, toolbar, help, wardrobe | The views. |
| cast, gossip, meter, reach, tricks | Plain logic for those. |

The page uses Stet's look, icons, tabs, dialog, toasts, tooltips and shortcuts. It leaves out
extra/gestures, which merges several fingers into one pan or zoom, since here each finger holds its
own dancer. The speech bubbles aren't tooltips because they're part of the picture.
