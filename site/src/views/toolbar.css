.toolbar { display: flex; gap: 2px; }
