.welcome { max-width: 1060px; margin: 0 auto; padding: clamp(20px, 5vh, 56px) 24px 48px; }
header { display: grid; grid-template-columns: 1fr 320px; align-items: center; gap: 8px 48px; }
header p { max-width: 36em; margin: 0 0 10px; font-size: 1.02rem; line-height: 1.55; }
header .lead { font: 500 1.45rem/1.3 var(--font-heading); }

/* The title is a suggestion bar. */
h1 { display: flex; gap: 0.18em; margin: 0 0 24px; font: 750 clamp(1.4rem, 6.4vw, 2.9rem) var(--font-sans); letter-spacing: -0.02em; }
h1 span { padding: 0.28em 0.42em; border-radius: 0.4em; background: var(--habit); color: var(--ink); }

h2 { margin: 24px 0 28px; font-size: 1.6rem; font-style: italic; }
.choices { display: grid; grid-template-columns: repeat(auto-fit, minmax(250px, 1fr)); gap: 32px 28px; }

.choice { --portrait-size: 52px; display: flex; flex-direction: column; gap: 12px; padding: 24px 20px 20px; rotate: -1.2deg; transition: translate 0.15s; }
.choice:nth-child(2) { rotate: 0.9deg; }
.choice:hover { translate: 0 -4px; }
.choice p { margin: 0; }

.whom { display: flex; align-items: center; gap: 12px; }
h3 { flex: 1; margin: 0; font: 700 1.05rem var(--font-sans); }
small { display: block; color: inherit; font-size: 0.82rem; font-weight: 400; }
.told { display: flex; align-items: center; gap: 3px; color: #17603f; font-size: 0.82rem; font-weight: 700; white-space: nowrap; }
.line { font: italic 600 1.45rem/1.45 var(--font-heading); }
.stakes { flex: 1; font-size: 0.9rem; line-height: 1.45; }

button {
  display: flex;
  align-items: center;
  justify-content: center;
  gap: 8px;
  padding: 11px;
  border-radius: 12px;
  background: var(--ink);
  color: #fff;
  font-weight: 650;
  cursor: pointer;
}

.soup { width: 100%; }
.sinking { animation: bob 4s ease-in-out infinite; }
.steam { animation: steam 4s ease-in-out infinite; }

@keyframes bob { 50% { transform: translateY(7px); } }
@keyframes steam { 50% { transform: translateY(-8px); opacity: 0.3; } }

@media (max-width: 860px) {
  header { grid-template-columns: 1fr; }
  .soup { order: -1; width: 170px; margin: 0 auto 8px; }
  header .lead { font-size: 1.25rem; }
}
