@import "stet/look";

@palette { color: #e0372d }

main { display: grid; grid-template-rows: minmax(0, 1fr) auto auto; height: 100dvh }

.lot { position: relative; overflow: hidden }
.lot canvas { position: absolute; inset: 0; width: 100%; height: 100% }
.lot header { position: absolute; inset: 0 0 auto; padding: 0.9rem 1.1rem; color: white; pointer-events: none }

.ticker { display: flex; justify-content: space-between; gap: 1rem; padding: 0.35rem 1.1rem; background: #1d1b2e; color: white }
.ticker p { margin: 0; white-space: nowrap }
.headline { overflow: hidden; text-overflow: ellipsis }
.tally { color: #ffd93b; font-variant-numeric: tabular-nums }
