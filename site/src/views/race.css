ol { margin: 0; padding: 0; list-style: none; }
.on-bar { margin-top: 10px; }
li { display: flex; align-items: center; gap: 8px; height: 28px; margin: 0; font-size: 0.88rem; }
.words { flex: 0 0 9.8em; white-space: nowrap; }
.on-bar .words { font-weight: 650; }
.crowded-out .words { color: var(--muted-foreground); }
.score { width: 1.8em; font-variant-numeric: tabular-nums; font-weight: 650; text-align: right; }

li > svg { flex: 1; width: 0; height: 12px; border-radius: 3px; }
rect { fill: var(--habit); }
.total { opacity: 0.4; }

h3 {
  display: flex;
  align-items: center;
  gap: 8px;
  margin: 6px 0;
  color: var(--bad);
  font: 700 0.68rem var(--font-sans);
  letter-spacing: 0.08em;
  text-transform: uppercase;
}

h3::before, h3::after { content: ""; flex: 1; border-top: 1.5px dashed; opacity: 0.5; }

.idle {
  margin: 12px 0 0;
  padding: 28px 20px;
  border: 1.5px dashed var(--rule);
  border-radius: var(--radius);
  color: var(--muted-foreground);
  font-size: 0.85rem;
  text-align: center;
}
