.plan { display: grid; gap: 0.75rem; padding-top: 1.25rem; border-top: 1px solid var(--border); overflow-wrap: anywhere; }
h3 { margin: 0; font-size: 1.2rem; break-after: avoid; }
h4 { margin: 0; font: 600 1.25rem/1.25 var(--font-heading); }
p { margin: 0; }

.jar { display: grid; gap: 0.5rem; padding: 0.75rem 1rem; border: 1px solid var(--border); border-radius: var(--radius); background: var(--chart-ground); break-inside: avoid; }
ul { display: grid; gap: 0.3rem; margin: 0; padding: 0; list-style: none; }
li .alert { margin: 0.3rem 0 0 1.2rem; }
.dab { margin-right: 0.15rem; vertical-align: -0.1rem; }
