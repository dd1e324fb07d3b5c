@import "stet/look";

@palette { color: #d92f26 }

:root {
  --font-heading: ui-rounded, "Arial Rounded MT Bold", "Trebuchet MS", system-ui, sans-serif;
  --radius: 10px;
  --ink: #1d1b2e;
  --gutter: 1.1rem;
}

main { display: grid; grid-template: minmax(15rem, 1fr) auto auto / minmax(0, 1fr); height: 100dvh }

/* The lot, and the title that floats over it */

.lot { position: relative; overflow: hidden; background: #3aa5ee }
.lot canvas { position: absolute; inset: 0; width: 100%; height: 100%; touch-action: none; user-select: none; -webkit-user-select: none }
.lot header {
  position: absolute;
  inset: 0 0 auto;
  display: grid;
  grid-template: "title hint tools" ". . key" / auto 1fr auto;
  gap: 0.4rem 0.75rem;
  align-items: center;
  padding: 0.7rem var(--gutter);
  pointer-events: none;
}

.coach { grid-area: hint; justify-self: center }

.hint {
  margin: 0;
  padding: 0.3rem 0.9rem;
  border: 2px solid var(--ink);
  border-radius: 1.1rem;
  background: #fff7d1;
  color: var(--ink);
  font-weight: 600;
}

.hint.lesson { background: #c9f7d4 }
.hint b { margin-inline-end: 0.3rem; color: #c0261e }

@media (prefers-reduced-motion: no-preference) {
  .hint { animation: pop 0.35s ease-out }
}

@keyframes pop { from { scale: 0.6; opacity: 0 } }

.toolbar { grid-area: tools; display: flex; justify-content: end; gap: 0.35rem; pointer-events: auto }
.toolbar button { border: 2px solid var(--ink); border-radius: 50%; background: white; color: var(--ink) }
.toolbar button[aria-pressed=true] { background: #ffd93b }

.pressure-key {
  grid-area: key;
  display: flex;
  align-items: center;
  gap: 0.4rem;
  margin: 0;
  padding: 0.15rem 0.6rem;
  border-radius: 1rem;
  background: var(--ink);
  color: white;
  font-size: 0.75rem;
}

.pressure-key span {
  flex: 1;
  min-width: 3rem;
  height: 0.5rem;
  border-radius: 0.25rem;
  background: linear-gradient(to right, rgb(36 40 100), rgb(40 150 235), rgb(120 240 200), rgb(255 225 70), rgb(255 80 50));
}

h1 {
  grid-area: title;
  margin: 0;
  color: white;
  font-size: clamp(1.15rem, 2.6vw, 1.9rem);
  font-weight: 900;
  -webkit-text-stroke: 0.2em var(--ink);
  paint-order: stroke;
  rotate: -1.5deg;
  width: fit-content;
}

.resume { position: absolute; top: 4rem; left: 50%; translate: -50% }

/* The strip of news under it */

.ticker { display: flex; justify-content: space-between; gap: 1rem; padding: 0.35rem var(--gutter); background: var(--ink); color: white }
.ticker p { margin: 0; white-space: nowrap }
.headline { overflow: hidden; text-overflow: ellipsis }
.tally { color: #ffd93b; font-variant-numeric: tabular-nums }

/* The controls */

.deck { padding: 0.2rem var(--gutter) 0.8rem }
.deck > div { max-width: 66rem; margin-inline: auto }
.lineup { display: flex; flex-wrap: wrap; align-items: center; gap: 0.25rem }
.lineup [role=tablist] { max-width: calc(100% - 10rem); margin: 0; overflow-x: auto }
.lineup button { flex: none }
.dot { width: 0.75em; height: 0.75em; border-radius: 50%; display: inline-block }

.gauge { display: flex; gap: 0.75rem; margin: 0 0 0 auto; font-size: 0.85rem; white-space: nowrap }
.gauge div { display: flex; align-items: baseline; gap: 0.3rem }
.gauge dd { min-width: 4.4em; margin: 0; font-weight: 600; font-variant-numeric: tabular-nums }
.gauge .badge { min-width: 6em; justify-content: center }

.knobs { display: grid; grid-template-columns: 1fr 1fr auto auto auto; gap: 0.5rem 1.5rem; align-items: end; padding: 0.6rem 0 0 }
.knob { display: grid; gap: 0.2rem; min-width: 0 }
.knob > span { display: flex; justify-content: space-between; font-size: 0.85rem; font-weight: 600 }
.knob input { width: 100%; height: 2.25rem; margin: 0 }
.reading { font-weight: 400; font-variant-numeric: tabular-nums }

/* The dialogs and the toasts */

.toasts { --toasts-inset: 3.75rem var(--gutter) auto auto }

.swatches { display: flex; flex-wrap: wrap; gap: 0.6rem }
.swatches button { width: 2.1rem; height: 2.1rem; border-radius: 50% }
.swatches [aria-pressed=true] { box-shadow: 0 0 0 2px Canvas, 0 0 0 4px CanvasText }

.help { width: min(36rem, 100% - 2rem) }
.help h2 { outline: none }
.help ul { margin: 0; padding-inline-start: 1.2rem }

@media (max-width: 860px) {
  .lot header { grid-template: "title tools" "hint hint" ". key" / 1fr auto }
}

@media (max-width: 720px) {
  :root { --gutter: 0.75rem }
  .ticker { flex-direction: column; gap: 0; font-size: 0.85rem }
  .gauge { width: 100%; justify-content: space-between; gap: 0.25rem }
  .knobs { grid-template-columns: repeat(10, 1fr); column-gap: 0.75rem }
  .knobs > * { grid-column: span 5 }
  .knobs > :nth-child(3) { grid-column: span 6 }
  .knobs > :nth-child(4) { grid-column: span 4 }
  .knobs > .hello { grid-column: 1 / -1 }
}
