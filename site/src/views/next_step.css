.next-step { display: grid; gap: 0.8rem; align-content: start; outline: none; }
.next-step:has(.found) { box-shadow: inset 0 4px var(--clean); }
.next-step:has(.stopped) { box-shadow: inset 0 4px var(--damage); }

hgroup p { display: flex; align-items: center; gap: 0.45rem; margin: 0 0 0.15rem; font-size: 0.85rem; font-weight: 600; overflow-wrap: anywhere; }
h2 { margin: 0; font-size: 1.35rem; line-height: 1.2; }
.found { color: var(--success); }
.stopped { color: var(--paint); }

.why { margin: 0; font-size: 0.9rem; line-height: 1.45; }
.caveat { margin: 0; padding: 0.6rem 0.75rem; border-radius: var(--radius); background: var(--paper); font-size: 0.85rem; }
.alert { margin: 0; }
button:not(.link) { height: auto; min-height: 2.5rem; white-space: normal; }
.link { justify-self: center; font-size: 0.85rem; }
