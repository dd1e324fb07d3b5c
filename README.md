# The Waving Tube People

A row of inflatable dancers on a car lot, drawn on a canvas. A fan fills each one. It folds where
its pressure is low, the fold climbs until it whips straight, and its neighbors take the flailing
for a wave.

- **Press and hold** a dancer to pinch it. **Drag** to bend it, or to lift an arm. Each finger can
  hold a different one.
- **Tap a button** on its front to open a vent, **drag its fan** up or down, and **tap its name** to
  turn it round.
- **With Clip,** tap a dancer to leave a pinch there. **With String,** drag its head or a wrist to
  tie it. Tap a clip or a string to take it off.
- The controls underneath do all that from a keyboard, with a belt, clips and strings in place of
  your fingers. They also add, remove, move, name and color dancers. The browser remembers your row.
- The buttons in the sky show the air inside, slow the show, pause it and turn on sound. `?` lists
  the shortcuts. In dark mode it's night.

It's written in Stet, whose pages are experimental. It has only been tried in Chromium.

    stet run --watch    # serves it at http://127.0.0.1:8080
    stet prove --thorough && stet test --thorough --scripts
    stet release        # writes the site to site/dist

The tests need Chromium, and test/forced_colors.py needs Python too.

## The rules that it keeps

The proofs cover a row of any size up to seven. The show moves in ticks, 120 to a second. Only a tick
changes a dancer's air, its fold or its wave, so rigging, freeing or moving it makes and loses no air.

Below, a *wave* is any raised arm, even one that's flailing, held or tied. A *greeting* is a wave that
a dancer means: a hello or a reply. It takes just over two seconds, and five seconds' *rest* follow.

**Air enters only at the fan, and leaves only through openings.** Proved: all the air that a fan has
blown in is either inside its dancer or has left through an opening, and none comes in while the fan
is off. The openings are the top of the head, the two cuffs, any open vent, and the fan's own grille.
A fan blows, and its grille spills nothing, while it can outpush the air above it. Every other opening
lets air out while it has any. Only tested: that air spreads along the tube wherever nothing blocks
it, and that the grille spills when the fan is too weak.

**A full pinch blocks the air completely.** Proved: no air gets past a fully closed hand, a clip, a
fully tight belt, a kink or a fold, in either direction. A hand keeps closing until you let go or its
dancer is moved. Every sharp bend of the spine between the fan and a hand or a string is a kink, and
no other is, so clips alone make none. Only tested: that a hand closes within a quarter of a second,
that air gets past a string or a partial pinch, and which bends count as sharp.

**A clip or a string stays where you put it.** Proved: no fan, fold, wave or hand takes off or moves a
clip or a string's spot. Putting one on or taking it off changes no other, and a new one ends
everyone's rest. If a drag is dropped, the string's old spot applies again. Each spot is checked to be
in reach and above ground, as it's made or loaded. Only tested: that it's the nearest such spot to
where you let go, and that the fabric goes there.

**A tube folds where its pressure is low, and the fold travels upward.** Proved: a straight tube folds
at the lowest joint that lacks the pressure to stand, and one that's all but empty never stays
straight. A fold climbs one joint at a time, and only when it's swollen from below. It does climb when
everything below it is swollen, and it sinks when a joint below it lacks pressure. It only ends by
going over the top. Only tested: how much pressure each of those takes, that gusts come, and that a
dancer at full fan stays up in them.

**A dancer answers the nearest wave in the direction it faces.** Proved: a dancer answers the nearest
wave ahead of it, and never any other. It does so as soon as it has had time to notice, which is less
than a second, unless it has answered that wave already. But it doesn't answer while its fan is off,
or while it's greeting, resting or has a hello waiting, and the wave may be over by then. When it
answers, its fan blows harder. Only tested: that a dancer with enough air then gets its arm up and
keeps it there.

**Each wave earns at most one reply from each neighbor.** Proved: a wave begins when either hand is
high enough, and lasts until both are down. Nobody answers it twice in that time, whichever way they
turn and wherever either dancer is moved. Only tested: how high a hand is, and which heights count as
up and down.

**An arm that stays tied up is one wave.** Proved: once a string has an arm up, the wave can't end
while that arm is tied and above the shoulders. Only tested: that a wrist that's tied above a standing
dancer's shoulders stays above them.

**A reply to an arm that you hold up is a mistake, and your doing.** That goes for a hand or a string,
unless a greeting began the wave and is still going on. Proved: after each tick, a dancer whose arm is
held up means its wave only in that case, and a wave that's held up and not meant is put down to you.
No other is. Only tested: that each reply carries that verdict to the tally and the headline.

**"Wave hello" waits for a dancer that's already greeting.** Proved: while the fan is on, a press
either starts a hello or leaves one waiting, and a dancer keeps one at most. After the greeting, it
says that hello as soon as its arms are down, or within a second if they stay up. That ends everyone's
rest. The hello is dropped only if the fan goes off or the dancer leaves. Only tested: that the arms
come down, and that a waiting hello isn't saved.

**A move never loses or doubles a dancer.** Proved: a move exchanges a dancer with the one beside it,
and does nothing if nobody is there. Each keeps its name, color, settings, clips and strings, and also
its air, its pose, its wave and any waiting hello. Every hand on those two lets go, no other does, and
everyone's rest ends. Only tested: that the tabs, the picture and the saved row show the same order in
every open tab, and that the choice, the gauge and the bubbles go along.

**A newcomer looks like nobody else.** Proved: it's added with no clips or strings, and a regular who
was away comes back as itself. Its name and color are checked against the others' each time, and adding
panics if none is free. Only tested: that one always is.

**No speech bubble covers another, or leaves the picture.** Each bubble's box is checked for that on
every frame, and the show panics if there's no room. It's proved that no box gets past the check. Only
tested: that there's always room, that the words stay inside the box, and that it keeps out from
behind the hint and the buttons where it can.

**The page around these rules is only tested,** in a browser. That includes which dancer and part a
finger or a key means, and passing that on to the row. It also includes the fabric's motion, the
drawing, the layout, the controls, who's chosen, the gauge, the headline, the hints, Undo and saving.
Touch and high contrast are only emulated. [REVIEWS.md](REVIEWS.md) has the reviews. Nothing checks how
the sound sounds. The proofs don't say that the code never panics, though generated rough handling tests that.

motion/manners.tests also plays generated moves with three fingers, clips and strings on a row of
seven, and compares the replies and hellos at every tick with those of a plain model that has its own
numbers.

## Clips and strings

- The tool is Hand, Clip or String, and the page opens on Hand. Fans and name plates work with every
  tool, but only Hand taps vents.
- A clip goes on any of the nineteen joints that a hand can take. A tap finds a clip by its handles
  as well as by its joint.
- The head and each wrist can have one string, which pulls as a hand does and doesn't pinch. It hangs
  from a balloon, or runs to a peg if it's low. Those stay in the picture even if the spot doesn't.
- A dancer follows a drag at once, but nothing is tied or saved until you let go. A tap with String
  cuts a string and never ties one. A second finger on the same part takes over from the first.
- A spot that's underground or out of reach becomes the nearest that isn't. Reach is measured from
  the fan, so two strings, or a string and a hand, can pull against each other.
- An arm that a string holds up is a wave, from the same height as one that you lift. It then stays
  up until it sinks below the shoulders, which is lower than for a hand, since a dancer bobs for as
  long as it's left.
- A new clip or string ends everyone's rest, even if it comes by Undo or from another tab to a dancer
  who's already there. Moving or removing one doesn't.
- Clips and strings are saved with the row. "Set free" removes the chosen dancer's, "Start over"
  clears everyone's, and a removed dancer takes its own along.
- With Clip or String, the controls list the places, and a ring marks the chosen one. Left and right
  are as you see them. A string that's tied from there starts where its part is.
- `H`, `C` and `R` choose the tool, `J` and `K` the place, and `X` clips, unclips, ties or cuts. With
  Clip or String, these take the focus to the button that `X` presses. The arrows then move the
  string, unless you've gone on to a slider, a tab or the list. `U` sets free.
- The hint about two clips needs a stretch that has no opening and more than a trace of air. So
  across the shoulders it takes a clip on each arm too.

## Moving a dancer

- "Move the dancer left" and "Move the dancer right", or `Q` and `E`, have the chosen dancer change
  places with the one beside it. That happens at once, and doesn't end a pause. It offers no Undo.
- Each takes along its fan, its air, its wave, a waiting hello and its speech bubble. A move ends
  everyone's rest.
- A finger on either of the two lets go, whether it's on the fabric, a string, the fan or the name.
  Lifting it does nothing more. A fan stays as far as it had been turned, and no string is tied.
- The moved dancer stays chosen, and a screen reader hears, for example, "Gus is fifth of five." At
  the end of the row, the button is dimmed and does nothing, but it keeps the focus.
- A move earns no second reply. A wave's answers go with the waver and with those who gave them.
- The order is saved. A new order that comes from another tab, "Start over" or Undo is a move too,
  for each dancer whose place it changes, and whoever was chosen stays chosen.
- On a phone, the two buttons are beside the fan's slider. A key that's held down keeps moving.
- A voice belongs to its place, so a hello that passes down the row still plays a scale.

## Who's chosen

- The controls and the keys change only the dancer that's shown as chosen. It stays chosen until you
  choose or add another, or it leaves, whatever another tab, "Start over" or Undo does to the row.
- When it leaves, the last dancer in the row is chosen, and stays so even if the other comes back. A
  reload chooses the first.
- The regulars are Gus, Rita, Otis, Mabel, Dot, Lou and Vern. **A newcomer is the regular whose name it
  arrives with.** If that one is still in the row under another name, it's the last regular who isn't.
  "Start over" turns each dancer back into its regular, and one who isn't in the first row leaves.

## Buttons and windows

- Pressing a button again without moving the pointer never presses a different one. The buttons stay
  put as the row, the names and the tool change, and notices keep off those beside the tabs.
- If a dialog or a notice comes or goes and leaves another button under the pointer, that one takes no
  click until you move, scroll or type. A finger has to land more than ten pixels away first. Keys
  always work. An Undo or a Dismiss that takes the place of another counts as the same button.
- A finger on the lot never scrolls the page. So in a short window, such as a sideways phone's, the lot
  shrinks to leave the news and the tabs in view, and you swipe there to reach the other controls.
  Notices are on the left then.
- In high contrast mode, the lot, the title, the dancers' colors and the key to the air stay as they are.

## Where the brief was silent

- A wave begins when either arm is raised. Two arms up together are one wave, which lasts until both
  are down. So a hello from a dancer whose other arm is still up earns no second reply.
- A reply is a wave too, so a hello can pass down the row.
- Every other dancer is a neighbor. A wave takes just under half a second to notice from the next
  place, and twice that from any other. While it lasts it hides those behind it, even once it's been
  answered.
- A dancer who leaves the row leaves its answers with its place. So a newcomer there, or a dancer that
  Undo brings back, doesn't answer those arms.
- A dancer doesn't answer while its fan is off, while it's greeting, or for five seconds afterward.
  Without that rest, two who face each other would never stop. Grabbing or moving a dancer, or
  starting one waving with "Wave hello", ends everyone's rest.
- A dancer whose hello is waiting answers nobody, even if its rest is ended before it has said it.
  The button reads "Hello waiting" while that dancer is chosen, and more presses add nothing.
- A dancer puffs up by racing its own fan, so its arm goes up only if the air can reach it. One
  that can't get its arm up still replies, since the struggle is part of the fun.
- Each kink lasts until its own joint is nearly straight, or no hand or string is beyond it. Arms
  don't kink.
- A wave is "your doing" only if your hand or your string is holding up an arm. One that flails under
  a pinch is flailing. A greeting counts as beginning any wave that starts while it's going on.
- An arm is drawn in front of the body while it's waving, above the shoulders, clipped or tied.
- A hint is ticked off when its result is seen, except the last. That takes a reply at the back of a
  row that all faces one way, which leads, reply by reply, to a hello that you asked of the front.
- When the tabs don't all fit, they scroll sideways to show the chosen one. The page itself stays put.
- A bubble has a rim in its speaker's color, and a tail that reaches to the speaker's head. One that's
  in an older one's way moves up and holds still there, or goes down if there's no sky left.
- A dancer with no name goes by its color.
- "Start over", "Set free" and removing a dancer each offer an Undo for ten seconds, which brings back
  the whole row as it was. If that takes away newer changes, from any tab, it offers those back in turn.
- "Start over" and Undo put the dancers back in order, and change them without emptying them. So for
  one that remains, a wave goes on, and a waiting hello still comes.

## Limits

- The air isn't saved. After a reload, or an Undo of its removal, a dancer starts empty with its rig
  on. So the stretch between two clips is flat.
- A slack string can leave a dancer kinked, even when it's just been tied. If that keeps its arm up,
  it's still one wave when you take the string higher.
- An arm that's lifted by the elbow may not count as held up, so the hint says to take a wrist.
- A dancer who's already greeting may miss a hello, even from next door.
- Trapped air may keep a dancer flailing with its fan off.
- A newcomer can get the speech bubble, or the finger, of the dancer who has just left its place.
- In a row that an earlier version saved, a dancer who was added counts as whoever had last left its
  place, so the next "Start over" can turn it into that one.
- A wrist that's tied lower than a standing dancer's shoulders isn't kept up. It's a new wave each
  time that the dancer sags far enough beneath it.
- The lot is as big as it was before the tools and the Move buttons at 1280 by 800 and 390 by 800. In
  a window from 721 to 1099 pixels wide, the tools take a row from it, and the gauge may take another.
- A hello can stop short of the back if someone on the way is already waving, or answers a flail
  first. So the last hint can take a few tries.

## The code

In site/src:

| | |
|-|-|
| rules/ | The air, the folds, the waves, the rig and the order, in whole numbers, with the claims about each. |
| motion/ | The fabric's physics, the choreography, and the row that ties them to the rules. The claims on Dancer and Lot carry the rules to the whole row. |
| picture/ | Everything that's drawn on the canvas, and where the bubbles go. |
| stage, roster, hands, keys, second_press, tools, viewing, coach, sound | The page's state, its frame loop and its input. |
| app, deck, rig_bar, gauge, toolbar, help, wardrobe | The views. |
| cast, gossip, meter, reach, rig_words, tricks | Plain logic for those. |

The page uses Stet's look, icons, tabs, dialog, toasts, tooltips and shortcuts. It leaves out
extra/gestures, which merges several fingers into one pan or zoom, since here each finger holds its
own dancer. The speech bubbles aren't tooltips because they're part of the picture. The list of
places is a plain `<select>` and not widgets/menus', since its options are only text.
