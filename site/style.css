@import "stet/look";

@palette { color: #c2412d; gray: warm; buttons: ink }

:root {
  --font-heading: "Iowan Old Style", "Palatino Linotype", Palatino, Georgia, "Liberation Serif", serif;
  --radius: 12px;
  --ink: #221c24;
  --table: #f4e8d6;
  --paper: #fffaf1;
  --rule: #e3d3bb;
  --good: #1c6e4d;
  --bad: #b02f1c;
  --phone-height: clamp(540px, 100dvh - 96px, 820px);
}

@media (prefers-color-scheme: dark) {
  :root { --table: #241d1f; --paper: #322a2c; --rule: #4a3f41; --good: #7fe0b8; --bad: #ff9d86; }
}

html, body { background: var(--table); }

.habit-sorry { --habit: #8db8ff; }
.habit-office { --habit: #5ed6ac; }
.habit-flirty { --habit: #ff9ad5; }
.habit-honest { --habit: #ffd25e; }
.habit-firm { --habit: #ff8560; }

section > h2 { margin: 0 0 10px; font-size: 1.1rem; }
.aside { margin: 0; color: var(--muted-foreground); font-size: 0.8rem; line-height: 1.45; }

@media (prefers-reduced-motion: reduce) {
  *, ::before, ::after { animation: none !important; transition: none !important; }
}
