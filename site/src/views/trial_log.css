.success, .moved { font-weight: 600; }
.moved { color: var(--paint); }

@media print {
  button { display: none; }
}
