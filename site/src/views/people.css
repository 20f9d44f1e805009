ul { display: grid; gap: 12px; margin: 0 0 10px; padding: 0; list-style: none; }
li { --portrait-size: 48px; position: relative; display: flex; align-items: center; gap: 12px; margin: 0; }
h3 { margin: 0; font: 700 0.95rem var(--font-sans); }
small { color: var(--muted-foreground); font-size: 0.78rem; font-weight: 400; }

.tastes { display: flex; flex-wrap: wrap; align-items: center; gap: 0 9px; margin: 1px 0 0; font-size: 0.76rem; }
.tastes > span:first-child { width: 2.6em; color: var(--muted-foreground); }

.mood { position: absolute; top: 0; right: 0; color: var(--good); font-size: 0.8rem; font-weight: 700; }
.mood.strained { color: var(--bad); }
