ul { margin: 0; padding: 0; list-style: none; }
li { display: flex; align-items: center; gap: 0.3rem; padding: 0.2rem 0; border-bottom: 1px solid var(--border); font: 600 1.1rem var(--font-heading); }
li.unused { color: var(--muted-foreground); font-weight: 400; }
li span { flex: 1; overflow-wrap: anywhere; }
output { min-width: 1.6rem; text-align: center; }
.values { margin: 0.4rem 0 0; color: var(--muted-foreground); font-size: 0.8rem; }
