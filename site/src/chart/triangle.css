.triangle { display: block; width: 100%; user-select: none; }
.definitions { position: absolute; width: 0; height: 0; }
path, circle { stroke-linejoin: round; }
text { text-anchor: middle; text-rendering: geometricPrecision; }

.ground { fill: var(--chart-ground); }
.grid, .edge, .ties, .leader, .region path { vector-effect: non-scaling-stroke; }
.grid { fill: none; stroke: var(--foreground); stroke-opacity: 0.09; }
.edge { fill: none; stroke: var(--foreground); stroke-opacity: 0.7; stroke-width: 1.25; }
.axes text { fill: var(--muted-foreground); font-size: 2px; }
.axes .title { font: italic 2.7px var(--font-heading); }

.varnish { color: var(--varnish); }
.paint { color: var(--paint); }
.region path { fill-rule: evenodd; stroke: currentColor; stroke-opacity: 0.4; }
.varnish path { fill: currentColor; fill-opacity: 0.2; }
.hatch { stroke: var(--paint); stroke-opacity: 0.55; stroke-width: 0.14; }
.paint [data-percent="25"] { fill: url(#hatch-25); }
.paint [data-percent="50"] { fill: url(#hatch-50); }
.paint [data-percent="75"] { fill: url(#hatch-75); }
.region path[data-percent="50"] { stroke-opacity: 1; stroke-width: 1.75; }

.true-edge {
  fill: none;
  stroke: color-mix(in srgb, currentColor 70%, var(--foreground));
  stroke-width: 0.6;
  stroke-dasharray: 0 1.3;
  stroke-linecap: round;
}

.recipes { stroke: var(--foreground); stroke-opacity: 0.3; stroke-linecap: round; }

.solvent { fill: var(--foreground); }
.solvent text {
  font-weight: 600;
  paint-order: stroke;
  stroke: var(--chart-ground);
  stroke-opacity: 0.7;
  stroke-width: 0.2em;
  stroke-linejoin: round;
}
.leader { stroke: var(--foreground); }
.solvent.run-out { opacity: 0.45; }
.solvent.run-out circle { fill: none; stroke: var(--foreground); stroke-width: 0.2; }

.ties { stroke: var(--primary-text); stroke-width: 1.25; }
.target { fill: var(--primary-text); }
.ring, .pulse { fill: none; stroke: var(--primary-text); stroke-width: 0.45; }

.mark { fill: var(--card); stroke: var(--foreground); stroke-width: 0.2; color: var(--foreground); }
.mark.softened { fill: var(--softened); color: #2b2010; }
.mark.lifted { fill: var(--clean); stroke: var(--card); color: white; }
.mark.damage { fill: var(--damage); stroke: var(--card); color: white; }
.mark text { fill: currentColor; stroke: none; font-size: 1.9px; font-weight: 700; }

@media (prefers-reduced-motion: no-preference) {
  .pulse { animation: pulse 2.4s ease-out infinite; }
  .mark > * { animation: land 0.4s ease-out; }
}

@keyframes pulse { to { transform: scale(2.1); opacity: 0; } }
@keyframes land { from { transform: scale(2.4); opacity: 0; } }
