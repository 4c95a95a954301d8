@import "stet/look";

@palette { color: #3fa7c4 }

:root {
  --font-heading: "Iowan Old Style", "Palatino Linotype", Palatino, Georgia, serif;
  --night: #0b1c28;
  --panel: #122a3a;
  --rule: #25465a;
  --cream: #f6ecd4;
  --faint: #9db7c4;
  --gold: #ffd166;
  --alarm: #ff8f75;
  --fair: #8fe0b4;
}

/* The look's own surfaces take the same night blues. */
.office {
  --secondary: #1b384b;
  --background: var(--night);
  --card: var(--panel);
  --popover: var(--panel);
  --muted: #1b384b;
  --accent: var(--rule);
  --border: var(--rule);
}

body { background: var(--night); }

/* The frame. On a wide screen everything fits the window. */
.office {
  display: grid;
  grid-template: auto minmax(0, 1fr) / minmax(0, 1fr) 21rem;
  gap: 0.6rem 1rem;
  height: 100dvh;
  min-height: 36rem;
  max-width: max(72rem, 150dvh + 6rem);
  margin: 0 auto;
  padding: 0.6rem 1rem 0.8rem;
  color: var(--cream);
  background: var(--night);
}

.top-bar { grid-column: 1 / -1; display: flex; flex-wrap: wrap; align-items: center; gap: 0.4rem 1.5rem; }
.top-bar h1 { margin: 0; font-size: 1.6rem; white-space: nowrap; }
.top-bar h1 em { font-weight: 400; color: var(--faint); }

.controls { display: flex; align-items: center; gap: 0.4rem; }

.figures { display: flex; flex: 1; gap: 0 1.4rem; margin: 0; white-space: nowrap; }
.figures dt { font-size: 0.7rem; letter-spacing: 0.06em; text-transform: uppercase; color: var(--faint); }
.figures dd { margin: 0; font-size: 1.1rem; font-weight: 600; line-height: 1.2; font-variant-numeric: tabular-nums; }
.figures small { font-weight: 400; color: var(--faint); }

.desk { display: grid; grid-template: minmax(0, 1fr) auto / minmax(0, 1fr); gap: 0.6rem; }
.chart-frame { position: relative; container-type: size; display: grid; place-items: center; }

#chart {
  width: min(100cqw, 150cqh);
  aspect-ratio: 3 / 2;
  height: auto;
  border-radius: 10px;
  touch-action: none;
}

#chart.can-grab { cursor: grab; }
#chart.drawing { cursor: crosshair; }

/* The banner sits in the chart's northeast corner, which is always land. */
.banner {
  position: absolute;
  top: max(0.6rem, 50cqh - 33.33cqw + 0.6rem);
  right: max(0.6rem, 50cqw - 75cqh + 0.6rem);
  max-width: 16rem;
  margin: 0;
  padding: 0.5rem 0.8rem;
  border-left: 4px solid var(--gold);
  border-radius: 7px;
  background: var(--night);
  font-weight: 600;
  pointer-events: none;
}

.side-panel { display: flex; flex-direction: column; gap: 0.6rem; overflow-y: auto; position: relative; }

.tone-away { --tone: var(--faint); }
.tone-busy { --tone: var(--cream); }
.tone-calling { --tone: var(--gold); }
.tone-trouble { --tone: var(--alarm); }

/* On a narrow screen the parts are stacked, and the page scrolls. */
@media (max-width: 56rem) {
  .office { display: flex; flex-direction: column; height: auto; padding: 0.5rem; }
  .top-bar { justify-content: space-between; gap: 0.3rem 1rem; }
  .top-bar h1 { font-size: 1.25rem; }
  .figures { flex-basis: 100%; flex-wrap: wrap; justify-content: space-between; gap: 0 0.5rem; order: 1; }
  .chart-frame { container-type: normal; }
  #chart { width: min(100%, 135dvh); }
  .banner { position: static; width: 100%; max-width: none; margin-top: 0.4rem; background: var(--panel); }
  .side-panel { flex-direction: column-reverse; overflow: visible; }
}

@media (min-width: 36rem) and (max-width: 56rem) {
  .side-panel { display: grid; grid-template-columns: 1fr 1fr; }
}

/* On a phone held sideways the whole chart stays in view, and the rest scrolls beside it. */
@media (max-height: 30rem) and (min-width: 36rem) {
  .office { display: grid; grid-template: none / minmax(0, 1fr) 19.5rem; gap: 0.5rem; height: auto; min-height: 0; padding: 0.5rem; }
  .desk { display: contents; }
  .chart-frame { position: sticky; top: 0.5rem; grid-row: 1 / 4; align-self: start; container-type: normal; }
  #chart { width: min(100%, 150svh - 1.5rem); }
  .banner { position: static; width: 100%; max-width: none; margin-top: 0.3rem; padding-block: 0.2rem; font-size: 0.8rem; background: var(--panel); }
  .top-bar { grid-column: 2; gap: 0.3rem; }
  .top-bar h1 { font-size: 1.25rem; }
  .figures { display: grid; grid-template-columns: repeat(3, 1fr); flex-basis: 100%; gap: 0 0.5rem; order: 1; }
  .side-panel { display: flex; flex-direction: column-reverse; overflow: visible; }
}

/* On a phone the chart is turned, with the sea at the top. */
@media (max-width: 36rem) and (orientation: portrait) {
  #chart { width: min(100%, 44svh); aspect-ratio: 2 / 3; }
}

/* Either way up, a phone gives the top bar little width. */
@media (max-width: 36rem) and (orientation: portrait), (max-height: 30rem) and (min-width: 36rem) {
  .controls { flex: 1 1 100%; flex-wrap: wrap; justify-content: space-between; gap: 0.1rem; }
  .controls button { padding-inline: 0.5rem; }
  .figures dt { font-size: 0.6rem; letter-spacing: 0; }
  .figures dd { font-size: 0.85rem; }
}

/* Beside the chart, the controls only fit on one row if they're drawn in. */
@media (max-height: 30rem) and (min-width: 36rem) {
  .controls { flex-wrap: nowrap; }
  .controls > button { gap: 0.25rem; padding-inline: 0.3rem; font-size: 0.8rem; }
}
