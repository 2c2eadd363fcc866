.three { display: grid; grid-template-columns: repeat(3, minmax(0, 1fr)); gap: 0.6rem; align-items: end; }
.wont-mix { display: grid; gap: 0.35rem; }
