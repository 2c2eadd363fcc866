@import "stet/look";

@palette { color: #1f5f6b; gray: warm }

:root {
  --font-heading: "Iowan Old Style", "Palatino Linotype", Palatino, Georgia, "Liberation Serif", serif;
  --radius: 8px;

  --paper: light-dark(#f6f1e7, #191613);
  --chart-ground: light-dark(#fffdf8, #221e1a);
  --background: var(--paper);
  --secondary: light-dark(#eee7d9, #332d27);
  --border: light-dark(#dfd5c3, #38312a);

  /* The two regions, and then what a trial can show. */
  --varnish: light-dark(#d9920b, #e8ab33);
  --paint: light-dark(#a81e5a, #f0679d);
  --softened: #f3cf7a;
  --clean: #23784a;
  --damage: #b01f52;
}

h1, h2, h3 { font-family: var(--font-heading); font-weight: 600; letter-spacing: 0; }

.card { padding: 1.1rem; }
.swatch { display: inline-block; flex: none; width: 0.9rem; height: 0.9rem; border-radius: 4px; box-shadow: inset 0 0 0 1px #8886; }

@media print {
  :root { --paper: white; }
}
