.solvents { display: grid; grid-template-columns: repeat(auto-fit, minmax(min(100%, 28rem), 1fr)); gap: 1.5rem 3rem; align-items: start; }
section { min-width: 0; }
h2 { margin: 0; font-size: 1.35rem; }

.common { display: flex; flex-wrap: wrap; gap: 0.4rem; outline: none; }
.common p { width: 100%; margin: 0 0 0.2rem; }
.common button { border-radius: 1rem; }
.go { align-self: start; justify-self: start; }

figure { margin: 0; }
figcaption { text-align: center; }
figcaption, .common p { color: var(--muted-foreground); font-size: 0.85rem; }
