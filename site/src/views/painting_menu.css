.painting-menu { min-width: 0; max-width: 20rem; }
span { overflow: hidden; text-overflow: ellipsis; white-space: nowrap; }
.source { overflow-wrap: anywhere; }
