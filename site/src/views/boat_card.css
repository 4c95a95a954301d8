.boat-card {
  display: flex;
  flex: 1 0 auto;
  flex-direction: column;
  gap: 0.45rem;
  padding: 0.55rem 0.75rem 0.7rem;
  border-top: 4px solid;
  border-radius: 10px;
  background: var(--panel);
  font-size: 0.83rem;
}

header { display: flex; align-items: baseline; justify-content: space-between; }
h2 { margin: 0; font: 700 1.4rem/1.2 var(--font-heading); }
h3 { margin: 0.2rem 0 0; font: 0.7rem var(--font-sans); letter-spacing: 0.06em; text-transform: uppercase; }
h3, p { color: var(--faint); }
p { margin: 0; }

.load { display: grid; grid-template-columns: auto minmax(0, 1fr) 9.2rem; align-items: center; gap: 0.5rem; }
.load label { font-size: 0.72rem; font-weight: 400; color: var(--faint); }
.load input { width: 100%; margin: 0; }
.load span { text-align: end; white-space: nowrap; font-variant-numeric: tabular-nums; }

.heading-row { display: flex; align-items: center; justify-content: space-between; gap: 0.5rem; }

#plan { color: var(--cream); }
ol { margin: 0; padding: 0; list-style: none; }
li { display: flex; gap: 0.6rem; margin: 0 0 0.15rem; }
time { font-weight: 600; font-variant-numeric: tabular-nums; }
.unbroken { white-space: nowrap; }
.trouble { color: var(--alarm); }
