.border { margin: 0; overflow-wrap: anywhere; }
