.mornings { grid-column: 1 / -1; min-width: 0; }
.aside { margin-bottom: 8px; }
.shortfall { display: inline-flex; align-items: center; gap: 3px; }
.ready { color: var(--good); font-weight: 650; }
