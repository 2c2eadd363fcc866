.legend { display: grid; gap: 0.2rem 1rem; margin: 0; padding: 0; list-style: none; font-size: 0.8rem; }
li { display: flex; align-items: center; gap: 0.45rem; }
.note { margin-bottom: 0.35rem; color: var(--muted-foreground); font-size: 0.75rem; }

i { flex: none; box-sizing: border-box; width: 1.1rem; height: 0.8rem; border-radius: 3px; }
.wash { border: 1px solid var(--varnish); background: color-mix(in srgb, var(--varnish) 45%, transparent); }
.hatching { border: 1px solid var(--paint); background: repeating-linear-gradient(135deg, var(--paint) 0 1px, transparent 0 4px); }
.truth { height: 0; border-top: 3px dotted; }

.dot { width: 0.8rem; margin: 0 0.15rem; border: 1px solid; border-radius: 50%; background: var(--card); }
.ring { border: 2px solid var(--primary-text); background: none; }
.softened { background: var(--softened); }
.lifted { border: 0; background: var(--clean); }
.damage { border: 0; border-radius: 0; background: var(--damage); rotate: 45deg; scale: 0.85; }

@container (max-width: 32rem) {
  .legend { grid-template-columns: 1fr 1fr; }
  .note { grid-column: 1 / -1; }
}
