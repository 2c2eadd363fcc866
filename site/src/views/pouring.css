p { margin: 0; }

.jar-size { display: flex; flex-wrap: wrap; align-items: center; gap: 0.5rem 0.75rem; }
.jar-size .input { width: 7rem; }
.jar-size .alert { flex-basis: 100%; }

.amounts { justify-self: start; margin: 0; padding: 0; list-style: none; }
.amounts b { display: inline-block; min-width: 4.5em; text-align: end; font-variant-numeric: tabular-nums; }
.total { margin-top: 0.2rem; padding-top: 0.2rem; border-top: 1px solid var(--border); }

@media screen {
  .printed-size { display: none; }
}

@media print {
  .jar-size { display: none; }
}
