.help { width: min(50rem, 100vw - 1.5rem); max-width: none; }
h2 { font: 700 1.6rem/1.15 var(--font-heading); outline: none; }
.halves { display: grid; gap: 1rem 2.5rem; }
ol, ul { margin: 0 0 1rem; padding-left: 1.2rem; }
li { margin-bottom: 0.5rem; }
b { color: var(--gold); }
footer { display: flex; justify-content: end; }

@media (min-width: 44rem) {
  .halves { grid-template-columns: 1fr 14rem; }
}
