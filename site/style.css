@import "stet/look";

@palette { color: #d92f26 }

:root {
  --font-heading: ui-rounded, "Arial Rounded MT Bold", "Trebuchet MS", system-ui, sans-serif;
  --radius: 10px;
  --ink: #1d1b2e;
  --gutter: 1.1rem;
  --least-lot: 20rem;
  --clear-of-toasts: 19rem;
}

/* A finger on the lot never scrolls the page, so the news and the tabs always show beneath it. */
main { display: grid; grid-template: minmax(min(var(--least-lot), 100svh - 4.25rem), 1fr) auto auto / minmax(0, 1fr); min-height: 100dvh }

/* The lot, and the title that floats over it */

.lot { position: relative; overflow: hidden; background: #3aa5ee }
.lot canvas { position: absolute; inset: 0; width: 100%; height: 100%; touch-action: none; user-select: none; -webkit-user-select: none }
.lot header {
  position: absolute;
  inset: 0 0 auto;
  display: grid;
  grid-template: "title hint tools" / auto 1fr auto;
  gap: 0.4rem 0.75rem;
  align-items: center;
  padding: 0.7rem var(--gutter);
  pointer-events: none;
}

.coach { grid-area: hint; justify-self: center }

.hint {
  margin: 0;
  padding: 0.3rem 0.9rem;
  border: 2px solid var(--ink);
  border-radius: 1.1rem;
  background: #fff7d1;
  color: var(--ink);
  font-size: clamp(0.8rem, 1.4vw, 1rem);
  font-weight: 600;
}

.hint.lesson { background: #c9f7d4 }
.hint b { margin-inline-end: 0.3rem; color: #c0261e }

@media (prefers-reduced-motion: no-preference) {
  .hint { animation: pop 0.35s ease-out }
}

@keyframes pop { from { scale: 0.6; opacity: 0 } }

.toolbar { grid-area: tools; align-self: start; display: flex; justify-content: end; gap: 0.35rem; pointer-events: auto }
.toolbar button { border: 2px solid var(--ink); border-radius: 50%; background: white; color: var(--ink) }
.toolbar button[aria-pressed=true] { background: #ffd93b }

h1 {
  grid-area: title;
  margin: 0;
  color: white;
  font-size: clamp(1.15rem, 2.6vw, 1.9rem);
  font-weight: 900;
  -webkit-text-stroke: 0.2em var(--ink);
  paint-order: stroke;
  rotate: -1.5deg;
  width: fit-content;
}

.resume { grid-column: 1 / -1; justify-self: center; pointer-events: auto }

/* The strip of news under it */

.ticker { display: flex; justify-content: space-between; gap: 1rem; padding: 0.35rem var(--gutter); background: var(--ink); color: white }
.ticker p { margin: 0; white-space: nowrap }
.headline { overflow: hidden; text-overflow: ellipsis }
.tally { color: #ffd93b; font-variant-numeric: tabular-nums }

.pressure-key { display: flex; align-items: center; gap: 0.5rem }
.pressure-key span { height: 0.55rem; border: 1px solid white; border-radius: 0.3rem }
.pressure-key .bar { width: 1.4rem; margin-inline-start: 0.75rem; background: #e5174d }

.pressure-key .heat {
  width: 6rem;
  background: linear-gradient(to right, rgb(36 40 100), rgb(40 150 235), rgb(120 240 200), rgb(255 225 70), rgb(255 80 50));
}

/* The controls */

.deck { padding: 0.2rem var(--gutter) 0.8rem }
.deck > div { max-width: 72rem; margin-inline: auto }
.lineup { display: flex; flex-wrap: wrap; align-items: center; gap: 0.25rem }

/* Neither the tabs nor the gauge is sized by what it shows, so the buttons between them stay put. */
.lineup [role=tablist] { flex: 1 1 18rem; margin: 0; overflow-x: auto }
.lineup button { flex: none }
.lineup .mover { flex-direction: column; gap: 0; width: 2.75rem; padding-top: 0.2rem; touch-action: manipulation }
.mover small { color: inherit; font-size: 0.7rem; font-weight: 600; line-height: 1 }
.dot { width: 0.75em; height: 0.75em; border-radius: 50%; display: inline-block }

.gauge { display: flex; justify-content: end; gap: 0.75rem; width: 24.5rem; margin: 0 0 0 auto; font-size: 0.85rem; white-space: nowrap }
.gauge div { display: flex; align-items: baseline; gap: 0.3rem }
.gauge dd { min-width: 4.4em; margin: 0; font-weight: 600; font-variant-numeric: tabular-nums }
.gauge .badge { min-width: 6em; justify-content: center }

.knobs { display: grid; grid-template-columns: 1fr 1fr auto auto auto; gap: 0.5rem 1.5rem; align-items: end; padding: 0.6rem 0 0 }
.knob { display: grid; align-content: end; gap: 0.2rem; min-width: 0 }
.knob > span { display: flex; align-items: end; gap: 0.5rem; height: 1lh; font-size: 0.85rem; font-weight: 600 }
.knob input { width: 100%; height: 2rem; margin: 0 }
.hello { min-width: 10.5em }
.reading { font-weight: 400; font-variant-numeric: tabular-nums }

.rig-bar { grid-column: 1 / -1; display: flex; align-items: center; gap: 1.5rem }
.workplace { display: flex; flex: 1; align-items: center; gap: 0.5rem; min-width: 0 }
.workplace button, .moves { flex: none }
.workplace select { flex: 0 1 13rem; min-width: 0; text-overflow: ellipsis }
.moves { display: flex }
#rig-switch { min-width: 5.5em }
#rig-status { flex: 1; margin: 0; max-height: 2.3em; overflow: hidden; font-size: 0.85rem; line-height: 1.15 }

/* The list of places says most of this, so where there's no room it's only for a screen reader. */
@media (max-width: 1099px) {
  select ~ #rig-status { position: absolute; width: 1px; clip-path: inset(50%) }
  .workplace > :last-child { margin-inline-start: auto }
}

@media (max-width: 820px) {
  .moves button { width: 1.9rem; min-width: 0 }
}

/* A wide window has the labels beside their controls, which leaves the rig bar's height to the lot. */
@media (min-width: 1100px) {
  .ticker { padding-block: 0.2rem }
  .deck { padding-block: 0 0.4rem }
  .lineup { flex-wrap: nowrap }
  .knobs { grid-template-columns: 1fr 1.2fr auto auto auto; row-gap: 0.35rem; padding-top: 0.35rem }
  .knob { display: flex; align-items: center; gap: 0.5rem; align-self: center; white-space: nowrap }
  .knobs > :nth-child(1) .reading { width: 2.6em }
  .knobs > :nth-child(2) .reading { width: 6.4em }
}

@media (min-width: 1100px) and (pointer: coarse) {
  .knobs { row-gap: 0.15rem; padding-top: 0.15rem }
  .deck { padding-bottom: 0.15rem }
}

/* The dialogs and the toasts */

/* A pile of notices stops short of the buttons beside the tabs. */
.toasts { --toasts-inset: 3.75rem var(--gutter) auto auto; max-height: max(100dvh - var(--clear-of-toasts), 4.5rem) !important; overflow-y: auto }
.toast:last-child { margin-bottom: 0.75rem }

.swatches { display: flex; justify-content: space-between; gap: 0.3rem }
.swatches button { width: 2.1rem; height: 2.1rem; border-radius: 50% }
.swatches [aria-pressed=true] { box-shadow: 0 0 0 2px Canvas, 0 0 0 4px CanvasText }

.help { width: min(36rem, 100% - 2rem) }
.help h2 { outline: none }
.help .shortcuts { columns: 13rem; display: block; column-gap: 2rem }
.help .shortcuts > * { break-inside: avoid }
.help ul { margin: 0 0 1rem; padding-inline-start: 1.2rem }

/* These are pictures, as the lot is, so they keep their own colors in high contrast mode. */
h1, .dot, .swatches button, .pressure-key span { forced-color-adjust: none }

@media (forced-colors: active) {
  .dot, .swatches button, .pressure-key span { border: 1px solid CanvasText }
  .swatches button:focus-visible { outline: 2px dashed Highlight; outline-offset: 5px }
}

@media (max-width: 720px) {
  :root { --gutter: 0.75rem; --least-lot: 28rem; --clear-of-toasts: 27rem }
  .lot header { grid-template: "title tools" "hint hint" / 1fr auto }
  .ticker { flex-direction: column; gap: 0; font-size: 0.85rem }
  .deck { padding-bottom: 0.4rem }
  .lineup { position: relative }
  .lineup [role=tablist] { flex-basis: 0 }
  .gauge { width: 100%; justify-content: space-between; align-items: center; gap: 0.25rem; font-size: 0.8rem }
  .knobs { grid-template-columns: repeat(10, minmax(0, 1fr)); gap: 0.35rem 0.75rem; padding-top: 0.35rem }
  .knob input { height: 1.5rem }
  .knobs > * { grid-column: span 5 }
  .knobs > :is(:nth-child(1), :nth-child(3)) { grid-column: span 6 }
  .knobs > :is(:nth-child(2), :nth-child(4)) { grid-column: span 4; white-space: nowrap }
  .knobs > .hello { grid-column: span 4; min-width: 0; padding-inline: 0 }
  .rig-bar { display: contents }
  .tools { grid-column: span 6 }
  .tools button { min-width: 0; padding-inline: 0; gap: 0.25rem }
  .knobs .workplace { grid-column: 1 / -1; gap: 0.25rem }
  .workplace select { flex-grow: 1 }
  .workplace > button { padding-inline: 0.45rem }
  #rig-switch:has(+ .moves) { min-width: 3em }

  /* There's no room beside the tabs, so the buttons that move a dancer stand beside the fan's slider. */
  .lineup .mover { position: absolute; top: calc(100% + 0.35rem); left: 0; height: 2.75rem }
  .lineup .mover-right { left: 3rem }
  .knobs > :nth-child(1) { padding-left: 6.3rem }
}

@media (max-width: 380px) {
  .gauge div { flex-direction: column; gap: 0; line-height: 1.2 }
  .knob button { min-width: 0; padding-inline: 0.4rem }
  .tools svg { display: none }

  /* The string's arrows need a second row. It's kept for them, so that choosing a tool moves nothing. */
  .workplace { flex-wrap: wrap; align-content: start; height: calc(2 * var(--control-height) + 0.25rem) }
  .workplace select { flex-basis: 6.5rem }
  .moves { order: 1; width: 100% }
}

/* A finger's buttons are bigger. They would push the hint over the balloons, and the rig bar off the screen. */
@media (max-width: 720px) and (pointer: coarse) {
  h1 { font-size: 1rem }
  .toolbar { gap: 0.2rem }
  .lineup > button { width: 2.5rem; min-width: 0 }
  .rig-bar button { font-size: 0.85rem }
  .workplace select { padding-inline: 0.4rem 1.6rem }
}

/* A phone on its side has little sky, so what floats there keeps to one row, and off the dancers. */
@media (min-width: 560px) and (max-height: 520px) {
  .lot header { grid-template: "title hint tools" / auto 1fr auto; padding-top: 0.3rem }
  h1 { width: 7.5em; font-size: 1rem; line-height: 1.15 }
  .hint { padding: 0.2rem 0.6rem; font-size: 0.8rem; line-height: 1.2 }
  .resume { justify-self: end }
  .ticker { flex-direction: row; gap: 1rem; padding-block: 0.2rem; font-size: 0.85rem }

  /* The buttons beside the tabs can be scrolled to any height, so the notices pass to their left. */
  .toasts { --toasts-inset: 3.75rem auto auto var(--gutter); --clear-of-toasts: 4rem }
}
