.report { display: grid; grid-template-columns: minmax(0, 1fr); gap: 1.25rem; max-width: 58rem; margin: 1.5rem auto 0; }
.stats { grid-template-columns: repeat(4, minmax(0, 1fr)); }
h2 { margin: 0; font-size: 1.8rem; overflow-wrap: anywhere; }
h3 { display: flex; align-items: center; gap: 0.5rem; margin: 0 0 0.3rem; font-size: 1.2rem; overflow-wrap: anywhere; }
p { margin: 0 0 0.5rem; }

section { gap: 1rem 1.5rem; align-items: start; padding-top: 1.25rem; border-top: 1px solid var(--border); break-inside: avoid; }
.findings { display: grid; grid-template-columns: repeat(2, minmax(0, 1fr)); }
.log { grid-column: 1 / -1; }
.verdict:not(.muted) { font: 600 1.5rem/1.25 var(--font-heading); }
.stopped { color: var(--paint); }
.notes { display: flex; flex-wrap: wrap; justify-content: space-between; font-size: 0.85rem; }
.notes p { margin: 0; }

@media screen and (max-width: 40rem) {
  .findings { grid-template-columns: minmax(0, 1fr); }
}

@media print {
  .report { margin: 0; font-size: 0.8rem; print-color-adjust: exact; }
  button, .report > .alert { display: none; }
}
