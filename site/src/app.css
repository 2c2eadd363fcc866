.page { max-width: 92rem; margin: 0 auto; padding: 0 clamp(0.9rem, 2vw, 1.75rem) 2.5rem; }
header { padding: 0.9rem 0; }
h1 { margin: 0; font-size: 1.5rem; white-space: nowrap; }
