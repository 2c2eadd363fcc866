.page { max-width: 92rem; margin: 0 auto; padding: 0 clamp(0.9rem, 2vw, 1.75rem) 2.5rem; }
header { display: flex; flex-wrap: wrap; align-items: center; gap: 0.6rem 1.25rem; margin-bottom: 1rem; padding: 0.75rem 0; border-bottom: 1px solid var(--border); }
h1 { margin: 0; font-size: 1.5rem; white-space: nowrap; }

.welcome { margin: 0 0 1rem; color: var(--muted-foreground); }
.tabs { margin-left: auto; border: 0; box-shadow: none; }
.panel { padding: 0; }

@media (max-width: 46rem) {
  header { gap: 0.3rem 0.75rem; }
  h1 { order: -2; width: calc(100% - 3.5rem); }
  .help { order: -1; margin-left: auto; }
  .welcome { font-size: 0.9rem; }
}

@media print {
  header { display: none; }
}
