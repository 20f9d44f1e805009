.quilt { display: block; width: 100%; overflow: visible; }
.patch { fill: var(--habit); transform-box: fill-box; transform-origin: center; animation: sew 0.5s ease-out; }
.blank { fill: var(--rule); opacity: 0.45; }
text { fill: var(--muted-foreground); font-size: 11px; text-anchor: middle; }
text.now { fill: currentColor; font-weight: 700; }

.strengths { display: flex; flex-wrap: wrap; gap: 5px 16px; margin: 12px 0 0; padding: 0; font-size: 0.85rem; list-style: none; }
li { display: flex; align-items: center; gap: 5px; margin: 0; }

@keyframes sew { from { transform: scale(2); opacity: 0; } }
