.bench {
  display: grid;
  grid-template: "areas chart step" auto "areas log log" 1fr / minmax(14rem, 18rem) minmax(0, 1fr) 22rem;
  gap: 1.25rem 1.5rem;
  align-items: start;
}
.areas { grid-area: areas; }
.chart { grid-area: chart; }
.step { grid-area: step; }
.log { grid-area: log; }
.empty { grid-area: chart / chart / step / step; padding: 1rem 0; }
.empty h2 { font-size: 1.5rem; }
.preview { width: min(100%, 36rem); }
.empty p { max-width: 30rem; }

@media (max-width: 68rem) {
  .bench { grid-template: "areas areas" "chart step" "log log" / minmax(0, 1fr) 21rem; }
}

@media (max-width: 46rem) {
  .bench { grid-template: "areas" "step" "chart" "log" / minmax(0, 1fr); }
}
