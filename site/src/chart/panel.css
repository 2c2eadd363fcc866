.chart-panel { position: relative; container-type: inline-size; max-width: 50rem; margin: 0 auto; }
.frame, .frame :global(.zoomable-frame) { background: none; }
.frame :global(.zoomable-buttons) { right: auto; left: 0; }
.surface { width: 100cqw; }
.picking { cursor: crosshair; }

/* The key and the readout sit in the empty corners on either side of the triangle's peak. */
.key, .readout { position: absolute; top: 0; border-radius: var(--radius); pointer-events: none; }
.key { left: 0; }
.readout { right: 0; margin: 0; list-style: none; font-size: 0.8rem; line-height: 1.6; text-align: right; font-variant-numeric: tabular-nums; }
.readout, .key.zoomed { padding: 0.4rem 0.6rem; background: var(--paper); }

@container (max-width: 32rem) {
  .key { position: static; }
  .frame :global(.zoomable-buttons) { top: 0; bottom: auto; }
}
