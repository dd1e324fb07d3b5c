@import "stet/look";

@palette { color: #d92f26 }

/*
Each part of the page has all of its rules in one place, with those for other windows inside them.
The queries go by these kinds of window, and a later one overrides an earlier one:

  wide       min-width: 1100px
  phone      max-width: 720px
  narrow     max-width: 380px, which is a phone too
  sideways   min-width: 560px and max-height: 520px, which may be a phone or wide too

With `pointer: coarse`, the look's buttons are bigger, so other things have to give way.
*/

:root {
  --font-heading: ui-rounded, "Arial Rounded MT Bold", "Trebuchet MS", system-ui, sans-serif;
  --radius: 10px;
  --ink: #1d1b2e;
  --gutter: 1.1rem;

  @media (max-width: 720px) { --gutter: 0.75rem }
}

/* A finger on the lot never scrolls the page, so the news and the tabs always show beneath it. */
main {
  --least-lot: 20rem;
  --news-and-tabs: 4.25rem;
  display: grid;
  grid-template: minmax(min(var(--least-lot), 100svh - var(--news-and-tabs)), 1fr) auto auto / minmax(0, 1fr);
  min-height: 100dvh;

  @media (max-width: 720px) { --least-lot: 28rem }
}

/* The lot, and what floats over it */

.lot { position: relative; overflow: hidden; background: #3aa5ee }
.lot canvas { position: absolute; inset: 0; width: 100%; height: 100%; touch-action: none; user-select: none; -webkit-user-select: none }

/* A sideways phone has little sky, so all of this keeps to one row there, and off the dancers. */
.lot header {
  position: absolute;
  inset: 0 0 auto;
  display: grid;
  grid-template: "title hint toolbar" / auto 1fr auto;
  gap: 0.4rem 0.75rem;
  align-items: center;
  padding: 0.7rem var(--gutter);
  pointer-events: none;

  @media (max-width: 720px) { grid-template: "title toolbar" "hint hint" / 1fr auto }
  @media (min-width: 560px) and (max-height: 520px) { grid-template: "title hint toolbar" / auto 1fr auto; padding-top: 0.3rem }
}

h1 {
  grid-area: title;
  margin: 0;
  color: white;
  font-size: clamp(1.15rem, 2.6vw, 1.9rem);
  font-weight: 900;
  -webkit-text-stroke: 0.2em var(--ink);
  paint-order: stroke;
  rotate: -1.5deg;
  width: fit-content;

  /* Beside the bigger buttons, it would wrap further and push the hint over the balloons. */
  @media (max-width: 720px) and (pointer: coarse) { font-size: 1rem }
  @media (min-width: 560px) and (max-height: 520px) { width: 7.5em; font-size: 1rem; line-height: 1.15 }
}

.coach { grid-area: hint; justify-self: center }

.hint {
  margin: 0;
  padding: 0.3rem 0.9rem;
  border: 2px solid var(--ink);
  border-radius: 1.1rem;
  background: #fff7d1;
  color: var(--ink);
  font-size: clamp(0.8rem, 1.4vw, 1rem);
  font-weight: 600;

  @media (prefers-reduced-motion: no-preference) { animation: pop 0.35s ease-out }
  @media (min-width: 560px) and (max-height: 520px) { padding: 0.2rem 0.6rem; font-size: 0.8rem; line-height: 1.2 }
}

.hint.lesson { background: #c9f7d4 }
.hint b { margin-inline-end: 0.3rem; color: #c0261e }

@keyframes pop { from { scale: 0.6; opacity: 0 } }

.toolbar {
  grid-area: toolbar;
  align-self: start;
  display: flex;
  justify-content: end;
  gap: 0.35rem;
  pointer-events: auto;

  @media (max-width: 720px) and (pointer: coarse) { gap: 0.2rem }
}

.toolbar button { border: 2px solid var(--ink); border-radius: 50%; background: white; color: var(--ink) }
.toolbar button[aria-pressed=true] { background: #ffd93b }

.resume {
  grid-column: 1 / -1;
  justify-self: center;
  pointer-events: auto;

  @media (min-width: 560px) and (max-height: 520px) { justify-self: end }
}

/* The strip of news */

.ticker {
  display: flex;
  justify-content: space-between;
  gap: 1rem;
  padding: 0.35rem var(--gutter);
  background: var(--ink);
  color: white;

  @media (min-width: 1100px) { padding-block: 0.2rem }
  @media (max-width: 720px) { flex-direction: column; gap: 0; font-size: 0.85rem }
  @media (min-width: 560px) and (max-height: 520px) { flex-direction: row; gap: 1rem; padding-block: 0.2rem; font-size: 0.85rem }
}

.ticker p { margin: 0; white-space: nowrap }
.headline { overflow: hidden; text-overflow: ellipsis }
.tally { color: #ffd93b; font-variant-numeric: tabular-nums }

.pressure-key { display: flex; align-items: center; gap: 0.5rem }
.pressure-key span { height: 0.55rem; border: 1px solid white; border-radius: 0.3rem }
.pressure-key .bar { width: 1.4rem; margin-inline-start: 0.75rem; background: #e5174d }

.pressure-key .heat {
  width: 6rem;
  background: linear-gradient(to right, rgb(36 40 100), rgb(40 150 235), rgb(120 240 200), rgb(255 225 70), rgb(255 80 50));
}

/* The deck, which holds all of the controls */

.deck {
  --knobs-top: 0.6rem;
  padding: 0.2rem var(--gutter) 0.8rem;

  @media (min-width: 1100px) { --knobs-top: 0.35rem; padding-block: 0 0.4rem }
  @media (min-width: 1100px) and (pointer: coarse) { --knobs-top: 0.15rem; padding-bottom: 0.15rem }
  @media (max-width: 720px) { --knobs-top: 0.35rem; padding-bottom: 0.4rem }
}

.deck > div { max-width: 72rem; margin-inline: auto }

/* The tabs, the buttons beside them and the gauge */

.lineup {
  display: flex;
  flex-wrap: wrap;
  align-items: center;
  gap: 0.25rem;

  @media (min-width: 1100px) { flex-wrap: nowrap }
}

/* Neither the tabs nor the gauge is sized by what it shows, so the buttons between them stay put. */
.lineup [role=tablist] {
  flex: 1 1 18rem;
  margin: 0;
  overflow-x: auto;

  @media (max-width: 720px) { flex-basis: 0 }
}

.dot { width: 0.75em; height: 0.75em; border-radius: 50%; display: inline-block }
.lineup button { flex: none }

.lineup > button {
  @media (max-width: 720px) and (pointer: coarse) { width: 2.5rem; min-width: 0 }
}

.gauge {
  display: flex;
  justify-content: end;
  gap: 0.75rem;
  width: 24.5rem;
  margin: 0 0 0 auto;
  font-size: 0.85rem;
  white-space: nowrap;

  @media (max-width: 720px) { width: 100%; justify-content: space-between; align-items: center; gap: 0.25rem; font-size: 0.8rem }
}

.gauge div {
  display: flex;
  align-items: baseline;
  gap: 0.3rem;

  @media (max-width: 380px) { flex-direction: column; gap: 0; line-height: 1.2 }
}

.gauge dd { min-width: 4.4em; margin: 0; font-weight: 600; font-variant-numeric: tabular-nums }
.gauge .badge { min-width: 6em; justify-content: center }

/* The Move buttons */

.deck { --mover-size: 2.75rem; --mover-gap: 0.25rem }
.lineup .mover { flex-direction: column; gap: 0; width: var(--mover-size); padding-top: 0.2rem; touch-action: manipulation }
.mover small { color: inherit; font-size: 0.7rem; font-weight: 600; line-height: 1 }
.movers-and-fan { display: contents }

/*
A phone has no room for them beside the tabs, so they hang just below the lineup, in a column that's
kept for them at the start of the knobs. They stay in the lineup's markup, and so in Tab's order.
*/
@media (max-width: 720px) {
  .lineup { position: relative }
  .lineup .mover { position: absolute; top: calc(100% + var(--knobs-top)); left: 0; height: var(--mover-size) }
  .lineup .mover-right { left: calc(var(--mover-size) + var(--mover-gap)) }

  .movers-and-fan {
    display: grid;
    grid-template: "movers fan" / calc(2 * var(--mover-size) + var(--mover-gap)) minmax(0, 1fr);
    column-gap: 0.55rem;
  }

  .movers-and-fan .fan { grid-area: fan }
}

/* The knobs */

.knobs {
  display: grid;
  grid-template-columns: 1fr 1fr auto auto auto;
  gap: 0.5rem 1.5rem;
  align-items: end;
  padding: var(--knobs-top) 0 0;

  @media (min-width: 1100px) { grid-template-columns: 1fr 1.2fr auto auto auto; row-gap: 0.35rem }
  @media (min-width: 1100px) and (pointer: coarse) { row-gap: 0.15rem }

  /* They go in pairs, of which one gets six tenths of the row and the other four. */
  @media (max-width: 720px) {
    grid-template-columns: repeat(10, minmax(0, 1fr));
    gap: 0.35rem 0.75rem;

    .movers-and-fan, .vents, .tools { grid-column: span 6 }
    .belt, .facing, .hello { grid-column: span 4; white-space: nowrap }
  }
}

.knob {
  display: grid;
  align-content: end;
  gap: 0.2rem;
  min-width: 0;

  /* The labels go beside their controls, which leaves more height for the lot. */
  @media (min-width: 1100px) {
    display: flex;
    align-items: center;
    gap: 0.5rem;
    align-self: center;
    white-space: nowrap;

    /* Each has room for its longest words, so that the slider beside it stays put. */
    &.fan .reading { width: 2.6em }
    &.belt .reading { width: 6.4em }
  }
}

.knob > span { display: flex; align-items: end; gap: 0.5rem; height: 1lh; font-size: 0.85rem; font-weight: 600 }
.reading { font-weight: 400; font-variant-numeric: tabular-nums }

.knob input {
  width: 100%;
  height: 2rem;
  margin: 0;

  @media (max-width: 720px) { height: 1.5rem }
}

.knob button {
  @media (max-width: 380px) { min-width: 0; padding-inline: 0.4rem }
}

.hello {
  min-width: 10.5em;

  @media (max-width: 720px) { min-width: 0; padding-inline: 0 }
}

/* The tools, and the controls for clips and strings */

.rig-bar {
  grid-column: 1 / -1;
  display: flex;
  align-items: center;
  gap: 1.5rem;

  /* Its two parts join the knobs' grid. */
  @media (max-width: 720px) { display: contents }
}

.rig-bar button {
  @media (max-width: 720px) and (pointer: coarse) { font-size: 0.85rem }
}

.tools button {
  @media (max-width: 720px) { min-width: 0; padding-inline: 0; gap: 0.25rem }
}

.tools svg {
  @media (max-width: 380px) { display: none }
}

.workplace {
  display: flex;
  flex: 1;
  align-items: center;
  gap: 0.5rem;
  min-width: 0;

  @media (max-width: 720px) { grid-column: 1 / -1; gap: 0.25rem }

  /* The string's arrows need a second row. It's kept for them, so that choosing a tool moves nothing. */
  @media (max-width: 380px) { flex-wrap: wrap; align-content: start; height: calc(2 * var(--control-height) + 0.25rem) }
}

.workplace select {
  flex: 0 1 13rem;
  min-width: 0;
  text-overflow: ellipsis;

  @media (max-width: 720px) { flex-grow: 1 }
  @media (max-width: 380px) { flex-basis: 6.5rem }
  @media (max-width: 720px) and (pointer: coarse) { padding-inline: 0.4rem 1.6rem }
}

.workplace button { flex: none }

.workplace > button {
  @media (max-width: 720px) { padding-inline: 0.45rem }
}

#rig-switch {
  min-width: 5.5em;

  @media (max-width: 720px) {
    &:has(+ .moves) { min-width: 3em }
  }
}

/* These are the arrows that move a string. Even a little wider than a phone, they're short of room. */
.moves {
  display: flex;
  flex: none;

  @media (max-width: 820px) {
    button { width: 1.9rem; min-width: 0 }
  }

  @media (max-width: 380px) { order: 1; width: 100% }
}

#rig-status { flex: 1; margin: 0; max-height: 2.3em; overflow: hidden; font-size: 0.85rem; line-height: 1.15 }

/* The list of places says most of the status, so unless the window is wide, that's only for a screen reader. */
@media (max-width: 1099px) {
  select ~ #rig-status { position: absolute; width: 1px; clip-path: inset(50%) }
  .set-free { margin-inline-start: auto }
}

/* The notices */

/* A pile of them starts below the toolbar, and scrolls before it would cover the buttons beside the tabs. */
.toasts {
  --above: 3.75rem;
  --one-notice: 4.5rem;
  --toasts-inset: var(--above) var(--gutter) auto auto;

  /* This is a little more than the deck's height, when it's at its tallest. */
  --below: 15.25rem;

  /* The widget sets its own max-height in a style attribute, which only `!important` overrides. */
  max-height: max(100dvh - var(--above) - var(--below), var(--one-notice)) !important;
  overflow-y: auto;

  /* A phone's deck has more rows. */
  @media (max-width: 720px) { --below: 23.25rem }

  /* Here the buttons can be scrolled to any height, so the notices pass to their left. */
  @media (min-width: 560px) and (max-height: 520px) {
    --toasts-inset: var(--above) auto auto var(--gutter);
    --below: 0.25rem;
  }
}

/* A notice rises into place, and without this room it would flash a scroll bar. */
.toast:last-child { margin-bottom: 0.75rem }

/* The dialogs */

.swatches { display: flex; justify-content: space-between; gap: 0.3rem }
.swatches button { width: 2.1rem; height: 2.1rem; border-radius: 50% }
.swatches [aria-pressed=true] { box-shadow: 0 0 0 2px Canvas, 0 0 0 4px CanvasText }

.help { width: min(36rem, 100% - 2rem) }
.help h2 { outline: none }
.help .shortcuts { columns: 13rem; display: block; column-gap: 2rem }
.help .shortcuts > * { break-inside: avoid }
.help ul { margin: 0 0 1rem; padding-inline-start: 1.2rem }

/* High contrast mode */

/* These are pictures, as the lot is, so they keep their own colors. */
h1, .dot, .swatches button, .pressure-key span { forced-color-adjust: none }

@media (forced-colors: active) {
  .dot, .swatches button, .pressure-key span { border: 1px solid CanvasText }
  .swatches button:focus-visible { outline: 2px dashed Highlight; outline-offset: 5px }
}
