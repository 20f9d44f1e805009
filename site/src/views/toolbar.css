.toolbar { display: flex; gap: 2px; }
.drawer { width: min(560px, 100vw); max-width: none; }
.drawer-title { display: flex; align-items: center; justify-content: space-between; margin-bottom: 12px; }
h2 { margin: 0; font-size: 1.5rem; }
