.picture {
  display: block;
  width: 100%;
  box-sizing: border-box;
  border: 9px solid;
  border-color: #4a3423 #2b1d13 #21160e #3a281a;
  outline: 1.5px solid #c7a356;
  outline-offset: -10px;
  box-shadow: 0 6px 16px #0004;
  isolation: isolate;
}

.passage { cursor: pointer; }
.wall .paint { fill: url(#wall-paint); }
.curtain .paint { fill: url(#curtain-paint); }
.cloth .paint { fill: url(#cloth-paint); }
.jug .paint { fill: url(#jug-paint); }
.lemons .paint { fill: url(#lemons-paint); }

.varnish { fill: #c89c3f; fill-rule: evenodd; mix-blend-mode: multiply; opacity: 0.9; transition: opacity 2s; }
.cleared .varnish, .cleared .spot:not(.damage) { opacity: 0; }

.spot { fill: none; stroke: #fff8; stroke-width: 0.6; transition: opacity 2s; }
.spot.softened { fill: #fff4d955; }
.spot.damage { fill: #e9dcc4cc; stroke: #ff4f8b; stroke-width: 1; }

.edge { fill: none; stroke: #fff; stroke-width: 1.2; stroke-dasharray: 3 3; opacity: 0; transition: opacity 0.2s; }
.wall .edge { stroke-width: 6; }
.passage:hover .edge { opacity: 0.5; }
.passage.chosen .edge { opacity: 0.9; }
