.help { width: min(36rem, 100vw - 2rem); max-width: none; }
h2 { outline: none; }
h2, h3, p, ul { margin: 0 0 0.6rem; }
h3 { margin-top: 1rem; font-size: 1.05rem; }
footer { display: flex; justify-content: end; }
