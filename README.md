# The Waving Tube People

This web page gives you a row of up to seven inflatable dancers on a car lot, to pinch, bend and tie
up. A fan fills each one. It folds where its pressure is low, the fold climbs until it whips
straight, and its neighbors mistake the flailing for a wave and wave back.

## Start it

The page is written in Stet, whose pages are experimental. Run this, and open http://127.0.0.1:8080.

    stet run --watch

Then try these steps. If the page opens paused, press "Resume" first.

1. Drag the Fan slider all the way to the right. Gus, the red dancer, stands up straight.
2. Drag the Belt slider all the way to the right. No air gets past his waist, so he flops over, and
   the gauge reads "Pinched".
3. Drag the belt back, and he gets up again.

The hints in the sky suggest what to try next, and `?` lists the keys.

## Play with it

- Press and hold a dancer to pinch it. Drag to bend it, or to lift an arm. Each finger can hold a
  different dancer.
- Tap a button on its front to open a vent, drag its fan up or down, and tap its name to turn it
  round.
- With Clip, tap a dancer to leave a pinch there. With String, drag its head or a wrist to tie it.
  Tap a clip or a string to take it off.
- The controls underneath do all that from a keyboard, with a belt, clips and strings in place of
  your fingers. They also add, remove, move, name and color dancers.
- The buttons in the sky show the air inside, slow the show, pause it and turn on sound. In dark
  mode it's night.

## What is proved

Everything in this section is proved, for a row of any size, unless it says that it's *only tested*
or *checked*. The show moves in ticks, 120 to a second. Only a tick changes a dancer's air, its fold
or its wave, so rigging, freeing or moving it makes and loses no air.

### Air and folds

**Air enters only at the fan, and leaves only through openings.** All the air that a fan has blown
in is inside its dancer or has left through an opening, and none comes in while the fan is off. The
openings are the top of the head, the two cuffs, any open vent and the fan's grille. A fan blows,
and its grille spills nothing, while it can outpush the air above it. Every other opening lets air
out while it has any. It's only tested that air spreads wherever nothing blocks it, and that the
grille spills when the fan is too weak.

**A full pinch blocks the air completely.** No air gets past a fully closed hand, a clip, a fully
tight belt, a kink or a fold, in either direction. A hand keeps closing while it has hold. It's only
tested that a hand closes within a quarter of a second, and that air gets past a string or a partial
pinch.

**Every sharp bend of the spine between the fan and a hand or a string is a kink.** No other bend
is, so arms don't kink, and clips alone make none. A kink lasts until its own joint is nearly
straight, or nothing pulls beyond it. Which bends count as sharp is only tested.

**A tube folds where its pressure is low, and the fold travels upward.** A straight tube folds at
the lowest joint that lacks the pressure to stand, and one that's all but empty never stays
straight. A fold climbs one joint at a time, only when it's swollen from below, and always when
everything below it is. It sinks when a joint below it lacks pressure, and it ends only by going
over the top. It's only tested how much pressure each of those takes, that gusts come, and that a
dancer at full fan stays up in them.

### Waves

A *wave* is any raised arm, even one that's flailing, held or tied. A *greeting* is a hello that you
ask for, or a reply, and it takes just over two seconds.

**A dancer answers the nearest wave in the direction it faces.** It answers no other, and does so as
soon as it has noticed. That takes just under half a second from the next place, and twice that from
any other. A wave hides those behind it, even once it's been answered. A dancer doesn't answer while
its fan is off, or while it's greeting, resting or has a hello waiting, and the wave may be over by
then. It answers by racing its own fan, even if the air can't reach its arm. It's only tested that a
dancer with enough air gets its arm up and keeps it there, so that a hello can pass down the row.

**Each wave earns at most one reply from each neighbor.** Every other dancer is a neighbor. A wave
begins when either hand is high enough and lasts until both are down, so a hello earns no second
reply while the other arm is still up. That holds however the dancers turn or move. A dancer who
leaves the row leaves its answers with its place, so whoever comes there next doesn't answer those
waves. It's only tested how high a hand is, and which heights count as up and down.

**An arm that stays tied up is one wave.** It begins at the same height as one that you lift. Since
a tied dancer bobs, it then lasts until that arm sinks below the shoulders, which is lower than for
your hand. It's only tested that a wrist that's tied above a standing dancer's shoulders stays above
them.

**A dancer rests for five seconds after a greeting.** Otherwise two who face each other would never
stop. These four things end everyone's rest, and nothing else does:

- You grab a dancer.
- A dancer says a hello that you asked for, whether at once or after waiting.
- Two dancers change places.
- A dancer who's already in the row gets a new clip or string. Moving or removing one doesn't
  count.

**A reply to an arm that you hold up is a mistake, and your doing.** That goes for a hand or a
string, unless the wave began during a greeting that's still going on. No other wave is put down to
you, not even a flail under a pinch. It's only tested that each reply carries that verdict to the
tally and the headline.

**"Wave hello" waits for a dancer that's already greeting.** While the fan is on, a press either
starts a hello or leaves one waiting, and more presses add nothing. After the greeting, the dancer
says that hello as soon as its arms are down, or within a second if they stay up. The hello is
dropped only if the fan goes off or the dancer leaves. It's only tested that the arms come down,
that a waiting hello isn't saved, and that the button reads "Hello waiting" for that dancer.

### The row

**A clip or a string stays where you put it.** No fan, fold, wave or hand takes off or moves a clip
or a string's spot, and putting one on or taking it off changes no other. If a drag is dropped, the
string's old spot applies again. Each spot is checked to be in reach and above ground, as it's made
or loaded. It's only tested that it's the nearest such spot to where you let go, and that the fabric
goes there.

**A move never loses or doubles a dancer.** It exchanges a dancer with the one beside it, and does
nothing if nobody is there. Each keeps its name, color, settings, clips, strings, air, pose, wave
and waiting hello. Every hand on those two lets go, and no other does. It's only tested that the
tabs, the picture and the saved row show the same order in every open tab, and that the gauge and
the speech bubbles go along.

**A newcomer looks like nobody else.** The regulars are Gus, Rita, Otis, Mabel, Dot, Lou and Vern. A
newcomer has no clips or strings, and is the regular whose name it arrives with, if that one was
away. Its name and color are checked against the others' each time, and adding panics if none is
free. It's only tested that one always is, and that a newcomer whose namesake is still in the row
under another name is the last regular who isn't.

**No speech bubble covers another, or leaves the picture.** Every bubble's box is checked for that
on every frame, and the show panics if there's no room. It's only tested that there's always room,
that the words stay inside the box, and that it keeps out from behind the hint and the buttons where
it can.

## What is only tested

Every rule in this section is only tested. So are the fabric's motion, the drawing and the gauge. It's
also only tested that a change reaches the row, where the rules above apply whether it came from a
finger, a key, Undo or another tab. The proofs don't say that the code never panics, though
generated rough handling tests that. Another test plays generated moves on a row of seven, and
compares its replies and hellos with a plain model's at every tick.

The page has only been tried in Chromium, with touch and high contrast emulated. Nothing checks how
the sound sounds.

### Clips and strings

- The tool is Hand, Clip or String, and the page opens on Hand. Fans and name plates work with every
  tool, but only Hand taps vents.
- A clip goes on any of the nineteen joints that a hand can take. A tap finds a clip by its handles
  as well as by its joint.
- The head and each wrist can have one string, which pulls as a hand does. It hangs from a balloon,
  or runs to a peg if it's low. Those stay in the picture even if the spot doesn't.
- A dancer follows a drag at once, but nothing is tied or saved until you let go. A tap with String
  never ties one. A second finger on the same part takes over from the first.
- Reach is measured from the fan, so two strings, or a string and a hand, can pull against each
  other.
- With Clip or String, the controls list the places, and a ring marks the chosen one. Left and right
  are as you see them. A string that's tied from there starts where its part is.
- `H`, `C` and `R` choose the tool, `J` and `K` choose the place, and `X` clips, unclips, ties or
  cuts. With Clip or String, these take the focus to the button that `X` presses. The arrows then
  move the string, unless you've gone on to a slider, a tab or the list.

### Choosing and moving

- The controls and the keys change only the dancer that's shown as chosen. It stays chosen until you
  choose or add another, or it leaves, whatever a move, another tab, "Start over" or Undo does.
- When it leaves, the last dancer in the row is chosen, and stays so even if the other comes back. A
  reload chooses the first.
- The Move buttons, or `Q` and `E`, move the chosen dancer at once, and a key that's held down keeps
  moving it. A move doesn't end a pause, and it offers no Undo.
- A screen reader then hears, for example, "Gus is fifth of five." At the end of the row, the button
  is dimmed, but it keeps the focus.
- A finger on either dancer's string, fan or name lets go too, and lifting it does nothing more. A
  fan stays as far as it had been turned, and no string is tied.
- A new order from another tab, "Start over" or Undo is a move for each dancer whose place it
  changes.

### Saving and Undo

- The browser remembers the row, with its order, names, colors, settings, clips and strings.
- "Set free", or `U`, takes off the chosen dancer's clips and strings. A dancer who's removed takes
  its own along.
- "Start over" turns each dancer back into its regular, with no clips or strings, and one who isn't
  in a first visit's row leaves.
- Those three changes each offer an Undo for ten seconds, which brings back the whole row as it was.
  If that takes away newer changes, from any tab, it offers those back in turn.
- "Start over" and Undo change the dancers without emptying them. So for one that remains, a wave
  goes on, and a waiting hello still comes.

### Buttons and windows

- Pressing a button again without moving the pointer never presses a different one. The buttons stay
  put as the row, the names and the tool change, and notices keep off those beside the tabs.
- If a dialog or a notice comes or goes and leaves another button under the pointer, that one takes
  no click until you move, scroll or type. A finger has to land more than ten pixels away first.
  Keys always work.
- A finger on the lot never scrolls the page. So in a short window, such as a sideways phone's, the
  lot shrinks to leave the news and the tabs in view, and you swipe there to reach the other
  controls. Notices are on the left then.
- On a phone, the Move buttons are beside the fan's slider.
- When the tabs don't all fit, they scroll sideways to show the chosen one. The page itself stays
  put.
- In high contrast mode, the lot, the title, the dancers' colors and the key to the air stay as they
  are.

### What you see and hear

- A dancer with no name goes by its color.
- An arm is drawn in front of the body while it's waving, above the shoulders, clipped or tied.
- A bubble has a rim in its speaker's color, and a tail that reaches to the speaker's head. One
  that's in an older one's way moves up and holds still there, or goes down if there's no sky left.
- A voice belongs to its place, so a hello that passes down the row always plays a scale.
- A hint is ticked off when its result is seen. The one about two clips needs a stretch that has no
  opening and more than a trace of air, so across the shoulders it takes a clip on each arm too.
- The last hint takes a reply at the back of a row that all faces one way. That has to lead, reply
  by reply, to a hello that you asked of the front.

## Limits

- The air isn't saved. After a reload, or an Undo of its removal, a dancer starts empty with its
  clips and strings on. So the stretch between two clips is flat.
- Trapped air may keep a dancer flailing with its fan off.
- A slack string can leave a dancer kinked, even when it's just been tied. If that keeps its arm up,
  it's still one wave when you take the string higher.
- A wrist that's tied lower than a standing dancer's shoulders isn't kept up. It's a new wave each
  time that the dancer sags far enough beneath it.
- An arm that's lifted by the elbow may not count as held up, so the hint says to take a wrist.
- A dancer who's already greeting may miss a hello, even from next door. A hello can also stop short
  of the back if someone on the way is already waving, or answers a flail first. So the last hint
  can take a few tries.
- A newcomer can get the speech bubble, or the finger, of the dancer who has just left its place.
- In a row that an older version of the page saved, a dancer who was added counts as whoever had
  last left its place, so the next "Start over" can turn it into that one.
- An Undo or a Dismiss that slides into another's place counts as the same button, so two clicks act
  on two notices.
- The lot is at least 654 pixels tall in a window of 1280 by 800, and 489 in one of 390 by 800. On a
  touch screen it's 623 and 448. From 721 to 1099 pixels wide, the tools take a row from it, and the
  gauge may take another.
- At 380 pixels wide or less, a row is kept for the string's arrows, whichever tool is chosen.

## Work on it

The first command proves the claims and runs the tests, which need Chromium and Python. The second
writes the site to site/dist.

    stet prove --thorough && stet test --thorough --scripts
    stet release

The styles are in site/style.css, and the code is in site/src.

| Where | What |
|-|-|
| rules/ | These define the air, the folds, the replies, the rig and the order, in whole numbers, with the claims about each. |
| motion/ | These move a dancer's fabric, kinks, arms and mood, and then the whole row. The claims on Dancer and Lot carry the rules to that row. |
| picture/ | These draw everything on the canvas, and find room for the bubbles. |
| roster, choice, moving, undo | These keep the saved row and who's chosen, and change them. |
| stage, following, frames, painter | These hold the running show, keep it in step with the saved row, run its ticks and paint it. |
| hands, keys, tools, second_press | These take the input. |
| viewing, coach, sound | These keep the choices in the sky, give the hints and make the noises. |
| app, deck, rig_bar, gauge, toolbar, help, wardrobe | These are the views. |
| cast, gossip, meter, reach, rig_words, tricks | These are the plain logic behind the rest. |

A page test starts with `open_lot` or `open_row`, from helpers.tests. The spec functions, the model
in motion/manners.tests and the tests that work out their own answers look like copies of the code
on purpose. Keep them independent of it, so that one slip can't change both.

The page uses Stet's look, icons, tabs, dialog, toasts, tooltips and shortcuts. It leaves out
extra/gestures, which merges several fingers into one pan or zoom, since here each finger holds its
own dancer. The speech bubbles aren't tooltips because they're part of the picture. The list of
places is a plain `<select>` and not widgets/menus', since its options are only text.
