.areas { display: grid; gap: 0.9rem; align-content: start; }
h2 { margin: 0; font-size: 1.2rem; }
ul:empty { display: none; }
ul { display: grid; gap: 2px; margin: 0; padding: 0; list-style: none; }
li { display: flex; align-items: center; min-width: 0; border-radius: var(--radius); }
li:hover { background: color-mix(in srgb, var(--card) 60%, transparent); }
li:has([aria-pressed="true"]) { background: var(--card); box-shadow: 0 0 0 1.5px var(--primary-text); }

.choose { display: flex; flex: 1; align-items: center; gap: 0.6rem; min-width: 0; min-height: 2.5rem; padding: 0.3rem 0.6rem; background: none; text-align: left; }
.dab { width: 1.4rem; height: 1.4rem; border-radius: 45% 55% 50% 40%; }
.name { flex: 1; font-weight: 500; overflow-wrap: anywhere; }
small { color: var(--muted-foreground); white-space: nowrap; }
.found { color: var(--success); font-weight: 600; }
.stopped { color: var(--paint); font-weight: 600; }

@media (max-width: 68rem) and (min-width: 36rem) {
  .areas:has(:global(.picture)) { grid-template-columns: 16rem minmax(0, 24rem); gap: 1.5rem; }
  ul { align-content: start; }
}

/* On a phone the list goes beside the picture, which brings the next trial onto the first screen. */
@media (max-width: 35.99rem) {
  .areas:has(:global(.picture)) { grid-template-columns: minmax(0, 5fr) minmax(0, 6fr); gap: 0.6rem; align-items: center; }
  .areas:has(:global(.picture)) .choose { gap: 0.35rem; min-height: 2.1rem; padding: 0.1rem 0.35rem; font-size: 0.8rem; }
  .areas:has(:global(.picture)) small { font-size: 0.7rem; }
  .dab { width: 1rem; height: 1rem; }
}
