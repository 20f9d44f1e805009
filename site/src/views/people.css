ul { display: grid; grid-template-columns: minmax(0, 1fr); gap: 12px; margin: 0 0 10px; padding: 0; list-style: none; }
li { --portrait-size: 48px; margin: 0; }
details { margin: 0; padding: 0; border: 0; }
summary { position: relative; display: flex; align-items: center; gap: 12px; padding: 0; font-weight: 400; }

/* With a large font this would widen the page, and a sideways scroll could then hide the preview. */
summary > div { min-width: 0; }

summary::after { position: absolute; top: 26px; right: 2px; margin: 0; }
h3 { margin: 0 4.6em 0 0; font: 700 0.95rem var(--font-sans); }
small { color: var(--muted-foreground); font-size: 0.78rem; font-weight: 400; white-space: nowrap; }

.tastes { display: flex; flex-wrap: wrap; align-items: center; gap: 0 9px; margin: 1px 0 0; font-size: 0.76rem; }
.tastes > span:first-child { width: 2.6em; color: var(--muted-foreground); }

.feeling { position: absolute; top: 0; right: 0; color: var(--good); font-size: 0.8rem; font-weight: 700; }
.feeling.strained { color: var(--bad); }
.scale { margin-bottom: 4px; }

/* Six columns have to fit a narrow panel. The table paints 10px past this box on each side, which
   takes up the rest of the panel's padding. */
.reasons { margin: 6px -8px 0; }
.reasons :global(:is(th, td)) { height: auto; padding: 3px 2px; font-size: 0.72rem; }
.reasons :global(th) { font-size: 0.64rem; }
.reasons :global(td:last-child) { font-weight: 700; }
