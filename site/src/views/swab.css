.swab { display: flex; align-items: center; gap: 0.6rem; min-height: 4.2rem; padding: 0.4rem 0.7rem; border-radius: var(--radius); background: var(--paper); }
svg { flex: none; width: 4rem; overflow: visible; }
.signs { flex: 1; font-size: 0.85rem; line-height: 1.35; }

.cotton { fill: white; stroke: #a39a8a; stroke-width: 0.7; }
.resin { fill: #d08a12; }
.resin, .pigment { opacity: 0; filter: blur(0.7px); transition: opacity 0.5s; }
[data-varnish="softened"] .resin { opacity: 0.3; }
[data-varnish="lifted"] .resin { opacity: 0.95; }
[data-paint="on_swab"] .pigment { opacity: 1; }

@media (prefers-reduced-motion: no-preference) {
  .rolling .stick { transform-origin: 62px 4px; animation: roll 0.35s ease-in-out infinite alternate; }
}

@keyframes roll { to { transform: rotate(-12deg); } }
