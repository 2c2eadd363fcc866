.answers { display: grid; gap: 0.75rem; }
fieldset { display: flex; flex-flow: row nowrap; gap: 0.35rem; min-width: 0; margin: 0; padding: 0; border: 0; }
legend { margin-bottom: 0.35rem; padding: 0; font-size: 0.9rem; font-weight: 600; }

label {
  position: relative;
  display: flex;
  flex: auto;
  justify-content: center;
  align-items: center;
  min-height: 2.4rem;
  padding: 0 0.4rem;
  border: 1px solid var(--input);
  border-radius: var(--radius);
  font-size: 0.85rem;
  text-align: center;
  cursor: pointer;
}
label:hover { background: var(--muted); }
label:has(:checked) { border-color: var(--foreground); background: var(--foreground); color: var(--card); }
label.paint:has(:checked):not(:first-of-type) { border-color: var(--damage); background: var(--damage); color: white; }
label:has(:focus-visible) { outline: 2px solid var(--ring); outline-offset: 2px; }

/* The radio button covers its label unseen, and so still takes the clicks and the keys. */
input { position: absolute; inset: 0; width: 100%; height: 100%; margin: 0; opacity: 0; cursor: pointer; }

button { width: 100%; min-height: 2.5rem; }
