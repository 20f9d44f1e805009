.keyboard {
  flex: none;
  width: 100%;
  height: clamp(44px, 100dvh - 690px, 100px);
  border-radius: 0 0 var(--screen-radius) var(--screen-radius);
  background: var(--screen-black);
  cursor: not-allowed;
}

.key rect { fill: #221e2b; }
.key text { fill: #564f68; font-size: 13px; text-anchor: middle; }
.key.lost { opacity: 0.35; }
.blot { fill: #020104; }
.dead-pixels { opacity: 0.6; }
.keyboard:active .key { opacity: 0.15; }
.keyboard:active .dead-pixels { opacity: 1; }

.crack { fill: none; stroke: #fff; stroke-opacity: 0.45; stroke-width: 0.8; stroke-linejoin: bevel; }
.cracks { position: absolute; inset: 0; width: 100%; height: 100%; opacity: 0.45; pointer-events: none; }

@media (max-width: 760px) {
  .keyboard { height: clamp(34px, 100svh - 740px, 100px); }
}
