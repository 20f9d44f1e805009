@import "stet/look";

@palette { color: #c2412d; gray: warm; buttons: ink }

:root {
  --font-heading: "Iowan Old Style", "Palatino Linotype", Palatino, Georgia, "Liberation Serif", serif;
  --radius: 12px;
  --ink: #221c24;
  --table: light-dark(#f4e8d6, #241d1f);
  --paper: light-dark(#fffaf1, #322a2c);
  --rule: light-dark(#e3d3bb, #4a3f41);
  --phone-height: clamp(540px, 100dvh - 96px, 820px);
}

body { background: var(--table); }

.habit-sorry { --habit: #8db8ff; }
.habit-office { --habit: #5ed6ac; }
.habit-flirty { --habit: #ff9ad5; }
.habit-honest { --habit: #ffd25e; }
.habit-firm { --habit: #ff8560; }

.phrase {
  text-decoration: underline var(--habit) 0.2em;
  text-decoration-skip-ink: none;
  text-underline-offset: 0.2em;
}

.desk { width: 390px; margin: 20px auto; }

@media (prefers-reduced-motion: reduce) {
  *, ::before, ::after { animation: none !important; transition: none !important; }
}
