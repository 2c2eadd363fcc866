.offer { display: grid; gap: 0.5rem; padding: 0.7rem 0.75rem; border: 1px solid var(--primary-text); border-radius: var(--radius); background: color-mix(in srgb, var(--primary-text) 8%, transparent); }
aside:not(.offer) { display: contents; }
p { margin: 0; font-size: 0.9rem; line-height: 1.45; overflow-wrap: anywhere; }
