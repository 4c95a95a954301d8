.tide-strip { overflow: hidden; border-radius: 10px; background: var(--panel); }
.tide-strip:has(:focus-visible) { outline: 2px solid var(--gold); }
header { display: flex; flex-wrap: wrap; justify-content: space-between; padding: 0.3rem 0.7rem 0; font-size: 0.75rem; color: var(--faint); }
b { font-weight: 400; color: var(--cream); }
.key::before { content: ""; display: inline-block; width: 1.1rem; margin: 0.25em 0.4rem 0.25em 0; border-top: 2px solid var(--gold); }

.plot { position: relative; height: 5.4rem; }
svg, input { position: absolute; inset: 0; width: 100%; height: 100%; }
polygon { fill: #2a7fa5; }
path { fill: #e5472b; opacity: 0.6; }
polyline { fill: none; stroke: var(--gold); stroke-width: 2; stroke-linejoin: round; vector-effect: non-scaling-stroke; }

/* A label slides along its own width, so that it stays whole at either end of the strip. */
.turn { position: absolute; left: var(--across); top: 45%; translate: calc(-1 * var(--across)); font-size: 0.75rem; white-space: nowrap; }
.turn.high { top: 0.1rem; }
.watch-end { position: absolute; inset-block: 0; padding: 1.3rem 0.5rem; border-left: 1px dashed var(--faint); font-size: 0.75rem; white-space: nowrap; }
.due { position: absolute; bottom: 0.4rem; width: 0.9rem; height: 0.8rem; clip-path: polygon(0 0, 100% 50%, 0 100%); }

input { margin: 0; appearance: none; background: none; cursor: ew-resize; outline: none; touch-action: pan-y; }
input::-webkit-slider-runnable-track { height: 100%; background: none; }
input::-webkit-slider-thumb { appearance: none; width: 3px; height: 100%; margin: 0; border: 0; border-radius: 0; background: var(--cream); }
input::-moz-range-track { background: none; }
input::-moz-range-thumb { width: 3px; height: 100%; border: 0; border-radius: 0; background: var(--cream); }
