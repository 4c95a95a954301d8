.fleet { margin: 0; padding: 0.25rem; list-style: none; border-radius: 10px; background: var(--panel); }
li { margin: 0; }

button {
  display: grid;
  grid-template-columns: 1rem 5.3rem minmax(0, 1fr) auto;
  align-items: center;
  gap: 0.4rem;
  width: 100%;
  min-height: 2rem;
  padding: 0 0.5rem;
  border-radius: 7px;
  font-size: 0.875rem;
  text-align: start;
}

button:hover { background: var(--muted); }
button[aria-pressed="true"] { background: var(--rule); }
strong { white-space: nowrap; }
.tone-away strong { font-weight: 400; color: var(--faint); }
.tone-away .pennant { opacity: 0.5; }
.pennant { height: 0.8rem; clip-path: polygon(0 0, 100% 50%, 0 100%); filter: brightness(1.25); }
.doing { font-size: 0.78rem; line-height: 1.1; color: var(--tone); }
.cargo { display: flex; align-items: center; gap: 0.2rem; font-variant-numeric: tabular-nums; }
.warm { color: var(--alarm); }

@media (max-height: 58rem) and (min-width: 56rem) {
  button { min-height: 1.5rem; }
}
