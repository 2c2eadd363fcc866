.success, .moved { font-weight: 600; }
.moved { color: var(--paint); }
