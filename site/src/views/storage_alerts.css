.alert { margin: 0 0 1rem; }
div.alert { display: flex; flex-wrap: wrap; align-items: center; gap: 0.5rem; }
div.alert p { flex: 1 1 20rem; margin: 0; }

@media print {
  button { display: none; }
}
