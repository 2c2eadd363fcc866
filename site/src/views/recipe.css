ul { list-style: none; margin: 0; padding: 0; }
li { display: flex; align-items: baseline; gap: 0.4rem; padding: 0.15rem 0; border-bottom: 1px solid var(--border); }
.amount { flex: none; min-width: 3.3rem; white-space: nowrap; }
.amount b { font: 600 1.6rem/1.25 var(--font-heading); }
.amount small { color: var(--muted-foreground); }
.name { font: 600 1.25rem/1.2 var(--font-heading); overflow-wrap: anywhere; }

.drops { display: flex; flex: none; flex-wrap: wrap; justify-content: end; gap: 5px; max-width: 4.4rem; margin-left: auto; }
.drops i { width: 9px; height: 9px; rotate: 45deg; border-radius: 0 50% 50%; background: var(--primary-text); }

.values { margin: 0.4rem 0 0; color: var(--muted-foreground); font-size: 0.8rem; }

.chances { display: grid; grid-template-columns: 1fr 1fr; gap: 1rem; margin: 0; font-size: 0.85rem; }
.chances div { display: flex; flex-wrap: wrap; justify-content: space-between; gap: 0.2rem; }
.chances dt { color: var(--muted-foreground); }
.chances dd { margin: 0; font-weight: 600; }
.chances div::after {
  content: "";
  width: 100%;
  height: 5px;
  border-radius: 3px;
  background: linear-gradient(to right, var(--bar) var(--chance), var(--accent) 0);
}
.varnish { --bar: var(--varnish); }
.paint { --bar: var(--paint); }
