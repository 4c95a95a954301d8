.report { width: min(44rem, 100vw - 1.5rem); max-width: none; }
hgroup { outline: none; }
hgroup p, dt, small { color: var(--faint); }
h2 { font: 700 1.9rem/1.15 var(--font-heading); }

.scores { display: flex; align-items: end; gap: 0 clamp(1rem, 5vw, 3rem); }
dt { font-size: 0.8rem; }
dd { margin: 0; font: 700 2.2rem/1.1 var(--font-heading); }
#score { color: var(--gold); }

.crates { display: flex; flex: none; height: 0.7rem; overflow: hidden; border-radius: 0.35rem; }
.crates span { background: currentColor; }
.landed { color: var(--fair); }
.aboard { color: var(--faint); }
.spoiled { color: var(--alarm); }

.mud {
  display: inline-block;
  width: 8rem;
  padding: 0 0.4rem;
  border-radius: 4px;
  text-align: end;
  background: linear-gradient(to left, #7a5a33 var(--share), transparent 0);
}

footer { display: flex; flex-wrap: wrap; justify-content: end; gap: 0.5rem; }
