# Reviews

Bugs 1, 2, 3, 5 and 6 below are fixed. The owner has left bug 4 and answered the questions, and
README.md has those under "Limits".

## 2027-01-09, of c72e98b

I read the claims and the code behind them, and played the built page in Chromium with a mouse, keys
and emulated touch. I tried phone sizes both ways up, odd and long names, old and damaged saved rows,
six removals in a row, and shortcuts inside dialogs. In 1,270 random steps across two tabs, with
moves, drags, Start over and Undo, nothing panicked, and the tabs, the plates and the saved row agreed
at each of 127 checks. In throwaway tests, 600 hellos to a rested neighbor were all answered, at fans
from 1 to 100, and a wrist that was tied high never came down again in 400 random rigs.

I found no lost row, and no break of the rules for air, pinches, folds or replies. I didn't try a real
phone, a screen reader or the sound.

### Bugs, worst first

**1. On a phone that's held sideways, none of the controls can be reached.**
- Input: open the page on a touch screen at 667 by 375, or turn a phone to that, and swipe up. It's the
  same at 640 by 360 and 844 by 310.
- Right: the page fits or scrolls. SPEC.md has you adjust fans, and the help says to tap names.
- Seen: the lot fills the screen and the page doesn't move, whether the swipe starts on the ground, the
  sky, the title or the hint. One from a round button in the sky moved it about 20 pixels of the 433
  that are hidden, and more swipes added nothing. So there are no tabs, tools, Move or "Wave hello".
  At the two narrower sizes, the name plates and all or most of each fan are off the screen too. At
  844 by 390 the page does scroll, from the strip under the lot.

**2. The choice jumps to another dancer, once a chosen one has been removed.**
- Input: on the first row, move Dot left twice. Choose Mabel and remove her, which leaves Otis chosen.
  Press "Start over".
- Right: Otis is still chosen. README.md says that when a new order comes from another tab, "Start
  over" or Undo, "whoever was chosen stays chosen".
- Seen: Mabel is chosen.
- With two tabs, this changes the wrong dancer. On the first row, choose Dot and remove her, which
  leaves Mabel chosen, and open "Name and color". Move Mabel left in the other tab, and type `z` in
  the first. The row reads Gus, Rita, Mabel, Otisz.
- Another way: move Gus and Rita until the row reads Otis, Mabel, Dot, Rita, Gus. Remove two and add
  two, so that it ends Gus, Rita, with Rita chosen. After "Start over", Gus is chosen.

**3. A reply to an arm that you're holding up can be counted as no mistake.**
- Input: Gus, Rita and Otis stand at fan 100, facing right, left and right. With Hand, hold up Gus's
  left arm. Rita answers, and Gus answers her. Keep holding for 15 seconds, and then turn Otis round
  with the keys (`N`, `N`, `T`).
- Right: "Otis waved back at Gus, but that was your doing", and one more mistake. Gus's own greeting
  is long over, and only your hand has his arm up. The same steps with String give just that.
- Seen, in 4 tries of 4: Otis says hello to Gus, and the tally goes from "4 waves returned, 2 by
  mistake" to "5 waves returned, 2 by mistake", or the like. The headline doesn't change.

**4. A newcomer gets the speech bubble, or the finger, of the dancer who left its place.**
- Input: press "Wave hello" for the last dancer, pause, remove it, and add a dancer.
- Right: no bubble, since a bubble goes with its speaker.
- Seen: "Hello, everybody!" is back, over the newcomer, who is still an empty heap.
- Input: with Clip, keep a pointer down on Dot's ankle, remove her, add a dancer, and then let go. Or
  hold her fan, remove and add, and then drag down.
- Right: nothing happens, as with a string that was on its way. README.md gives a newcomer no clips.
- Seen: the newcomer is saved with a clip on its ankle, or with its fan off.

### For the owner to decide

- **A dancer who's in the middle of a greeting can miss your hello altogether.** A hello ends a rest,
  but not a greeting and the rest that follows it. On the first row, Rita never answered 15 of 160
  hellos from Gus, who's next to her and whom she faces. In 14 of those she was already greeting.
  README.md names this only for a hello that passes down the row. Should she answer once she's done?
- **After a reload, an arm that's tied low can be an old wave that hides the rest.** With Gus at fan
  100 and his left wrist tied 80 cm left of the fan and 230 cm above it, 3 of 8 starts left him
  kinked, with that arm up. Rita answered at once, and so not when the string was later dragged high.
  You've accepted the kink as a limit. Is this effect of it fine too?

## 2027-01-09, a second look, of 5d16bc7

The code is the same as above, so those four bugs are still open. I looked elsewhere, in the built page
in Chromium. I tried a second click on the row's buttons without moving the pointer, 22 widths from 320
to 2560 with seven long names, and storage that's full or blocked. I also tried Back after another tab's
changes, opening the help in the middle of a pinch, typing a name through an input method, reduced
motion, high contrast, and every clip and string on seven dancers. The sound's notes start and stop with
its button. In about 9,000 random steps with up to four fingers, keys and resizing, nothing panicked,
and at 62 checks no dancer was left pinched or kinked by a finger that had lifted. Throwaway tests tied
and held arms at several fans and heights.

I found no break of the rules for air, pinches, folds or replies. Touch and high contrast were emulated,
and I didn't hear the sound or use a screen reader.

### Bugs, worst first

**5. A second click on "Remove the last dancer" presses "Start over", which wipes the row.**
- Input: on the first row at 1280 by 800, rename Gus and give him a clip. Click the middle of "Remove
  the last dancer", and click again a second later without moving the mouse.
- Right: Dot and Mabel leave, and Gus keeps his name and clip. That's how anyone would take off two.
- Seen: after the first click the buttons slide left, and "Start over" is under the pointer. The second
  brings back all five as they began, and Gus's name and clip are gone from the saved row. Undo gets
  them back, but only for ten seconds. Two taps do the same on a phone's first row at 390 by 800.
- From the left quarter of the button, the pointer ends up on "Name and color". And at 1280 by 800, a
  second click on "Add a dancer" lands on Lou's tab and adds nobody.

**6. In high contrast mode, the colors to choose from are blank.**
- Input: turn on forced colors, light or dark, as Windows' contrast themes do. Open "Name and color".
- Right: each button shows its color, or at least its name. The dancers still show theirs.
- Seen: only the current color shows. The other six are identical empty circles. The key to "Show the
  air" is blank too, and the title's letters run together into blots.

### For the owner to decide

- **An arm that you lift by the elbow seldom counts as held up.** Gus and Rita face each other at fan
  100. With Hand, I dragged his right elbow up and toward her as far as it would go, and held it for 25
  seconds. The forearm drooped, and in 4 of 5 tries she never answered it as my doing, so the hint "Hold
  up an arm in front of a neighbor" wasn't ticked off. Her replies to him were put down to flailing.
  Should the elbow count, or should the hint say to take the wrist?
- **At the usual fan, tying a wrist from the controls nearly always cripples the dancer.** On the first
  row, while Gus stands, press `R`, `J` and `X`. He soon folds, and then stays kinked with no air coming
  in. That happened in 4 of 4 tries on the page, and in 59 of 60 in a test at fan 60, but in none of 60
  at fan 100. In the try that I pictured, it also ticked off three hints, before I had moved the string.
  README.md gives this limit only for a reload or an Undo. Is it fine for a string that's just been tied?
- **A dancer whose fan is off can go on waving.** In a test, I clipped a standing dancer's ankle, head
  and both wrists, and turned its fan off. From 10 to 40 seconds later, its neighbor still answered it
  108 times in 30 runs. No air is made or lost, but the gauge calls such a dancer "Asleep". Should
  trapped air alone keep the arms flailing?
