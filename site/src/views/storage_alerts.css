.alert { margin: 0 0 1rem; }
