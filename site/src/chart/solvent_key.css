.solvent-key { display: flex; flex-wrap: wrap; justify-content: center; gap: 0.1rem 1rem; margin: 0.25rem 0 0.5rem; font-size: 0.8rem; overflow-wrap: anywhere; }
ul { display: contents; list-style: none; }
