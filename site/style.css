@import "stet/look";

@palette { color: #c2412d; gray: warm; buttons: ink }

:root {
  --font-heading: "Iowan Old Style", "Palatino Linotype", Palatino, Georgia, "Liberation Serif", serif;
  --radius: 12px;
  --ink: #221c24;
  --table: #f4e8d6;
  --paper: #fffaf1;
  --rule: #e3d3bb;
  --good: #1c6e4d;
  --bad: #b02f1c;
  --phone-height: clamp(540px, 100dvh - 96px, 820px);
}

@media (prefers-color-scheme: dark) {
  :root { --table: #241d1f; --paper: #322a2c; --rule: #4a3f41; --good: #7fe0b8; --bad: #ff9d86; }
}

html, body { background: var(--table); }

.habit-sorry { --habit: #8db8ff; }
.habit-office { --habit: #5ed6ac; }
.habit-flirty { --habit: #ff9ad5; }
.habit-honest { --habit: #ffd25e; }
.habit-firm { --habit: #ff8560; }

h2 { font-family: var(--font-heading); letter-spacing: 0; }
.panel > h2 { margin: 0 0 10px; font-size: 1.2rem; }
.aside { margin: 0; color: var(--muted-foreground); font-size: 0.8rem; line-height: 1.45; }

.panel { padding: 16px 18px; border: 1px solid var(--rule); border-radius: 16px; background: var(--paper); }
.panel table { --border: var(--rule); }
.panel tr { --row-background: var(--paper); }
.panel th { background: var(--paper); }

.sticky {
  position: relative;
  border-radius: 2px 2px 22px 2px / 2px 2px 6px 2px;
  background: linear-gradient(#fffad6, #fff4b8);
  box-shadow: 0 1px 1px #0002, 0 14px 18px -12px #3a1a0988;
  color: var(--ink);
}

/* This is the strip of tape that holds a note down. */
.sticky::before {
  content: "";
  position: absolute;
  top: -10px;
  left: calc(50% - 42px);
  width: 84px;
  height: 20px;
  background: #ffffff80;
  box-shadow: 0 0 1px #0004;
  rotate: 2deg;
}

/* At the bottom, a toast would cover the suggestions on a phone. */
.toasts { --toasts-inset: 12px 12px auto auto; }

@media (prefers-reduced-motion: reduce) {
  *, ::before, ::after { animation: none !important; transition: none !important; }
}
