.phrase {
  text-decoration: underline var(--habit) 0.2em;
  text-decoration-skip-ink: none;
  text-underline-offset: 0.2em;
}

.habit-tag { display: inline-flex; align-items: center; gap: 0.35em; white-space: nowrap; }

.habit-dot {
  display: inline-grid;
  flex: none;
  place-items: center;
  width: 1.6em;
  height: 1.6em;
  border-radius: 50%;
  background: var(--habit);
  color: var(--ink);
  font-size: 0.85em;
}
