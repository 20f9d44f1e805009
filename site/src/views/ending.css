.ending {
  display: grid;
  grid-template-columns: 1fr minmax(0, 400px);
  align-content: center;
  align-items: center;
  gap: 32px 64px;
  max-width: 1120px;
  min-height: 100dvh;
  margin: 0 auto;
  padding: 32px 24px;
}

.result { --portrait-size: 104px; display: grid; justify-items: center; gap: 18px; text-align: center; }
.result p { margin: 0; }
h1 { margin: 0; font-size: clamp(2rem, 5vw, 3rem); font-style: italic; line-height: 1.1; outline: none; }

.last-words { padding: 14px 22px; border-radius: 26px 26px 6px; background: #1b1823; color: #f4f0fa; font-size: 1.3rem; line-height: 1.6; }
.meant { color: var(--muted-foreground); line-height: 1.7; }
.epilogue { max-width: 30em; font: 1.25rem/1.5 var(--font-heading); }

.stars { display: flex; gap: clamp(14px, 4vw, 32px); margin: 4px 0; padding: 0; list-style: none; }
.stars li { display: grid; justify-items: center; gap: 4px; margin: 0; color: var(--muted-foreground); font-size: 0.85rem; }
.stars :global(svg) { width: 38px; height: 38px; opacity: 0.5; }
.stars .earned { color: inherit; font-weight: 650; }
.earned :global(svg) { fill: #ffd25e; opacity: 1; animation: shine 0.6s ease-out; }
.row { justify-content: center; }
.aside { min-height: 1.5em; }

.afterward { display: grid; gap: 16px; }
.meanwhile { --portrait-size: 44px; display: flex; align-items: center; gap: 12px; margin: 10px 0 0; font-size: 0.92rem; }

dl { display: block; margin: 0; }
dt { margin-top: 8px; color: var(--muted-foreground); font-size: 0.8rem; font-weight: 400; }
dd { margin: 0; font-size: 0.95rem; line-height: 1.6; }

@keyframes shine { from { transform: scale(0) rotate(-90deg); } }

@media (max-width: 860px) {
  .ending { grid-template-columns: minmax(0, 1fr); }
}
