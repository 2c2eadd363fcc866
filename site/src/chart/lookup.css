.lookup { margin-top: 0.5rem; font-size: 0.85rem; }
.fields { display: flex; flex-wrap: wrap; align-items: center; gap: 0.5rem 1rem; }
label { width: 7rem; }
ul { margin: 0; padding: 0; list-style: none; font-variant-numeric: tabular-nums; }
