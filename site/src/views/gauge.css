svg { display: block; width: 100%; border-radius: 7px; background: linear-gradient(#8fbfd8, #dcebee 45%); }
dl { display: grid; grid-template-columns: 1fr 1.2fr 1fr 1.4fr; gap: 0.3rem; margin: 0; }
dt { font-size: 0.72rem; color: var(--faint); }
dd { margin: 0; font-weight: 600; font-variant-numeric: tabular-nums; }
.trouble dt, .trouble dd { color: var(--alarm); }

/* In a short window the picture gives up room to the forecast. */
@media (max-height: 58rem) and (min-width: 56rem) {
  svg { width: 62%; margin: 0 auto; }
}
