.phone {
  width: 100%;
  height: var(--phone-height);
  padding: 10px;
  border-radius: 44px;
  background: linear-gradient(140deg, #4a4552, #17151c 30%, #0c0b0f 70%, #35313c);
  box-shadow: 0 0 0 1px #000, 0 30px 50px -20px #3a1a0999;
}

.phone.glowing { box-shadow: 0 0 0 1px #000, 0 0 70px 8px #ffb347aa; transition: box-shadow 2s; }

/* A tall preview hangs over the bottom edge. So only the sides clip, and each part that reaches a
   corner is rounded by itself. */
.screen {
  --screen-radius: 34px;
  --screen-black: #100e15;
  --screen-raised: #302b3c;
  --screen-muted: #a59fb5;
  position: relative;
  display: flex;
  flex-direction: column;
  height: 100%;
  overflow-x: clip; /* With `hidden`, the preview would stick to this box and not to the window. */
  border-radius: var(--screen-radius);
  background: #1b1823;
  color: #f4f0fa;
}

.status-bar {
  display: flex;
  align-items: center;
  gap: 6px;
  padding: 10px 24px 2px;
  border-radius: var(--screen-radius) var(--screen-radius) 0 0;
  background: var(--screen-black);
}

.today { flex: 1; margin: 0; font: 650 0.85rem var(--font-sans); }

.chats { display: flex; flex: none; gap: 0; margin: 0; background: var(--screen-black); }

.chats :global([role="tab"]) {
  display: flex;
  flex: 1;
  align-items: center;
  justify-content: center;
  gap: 7px;
  height: 52px;
  padding: 0;
  outline-offset: -3px;
}

.unanswered { width: 8px; height: 8px; border-radius: 50%; background: #ff6b5a; }
.chat { display: flex; flex: 1; flex-direction: column; min-height: 0; margin: 0; padding: 0; }

/* Each day begins with a lock screen that fades by itself, and never takes a tap. */
.morning {
  position: absolute;
  inset: 0;
  display: grid;
  place-content: center;
  border-radius: inherit;
  background: linear-gradient(#221c3d, #6b3d6e 60%, #e8845c);
  text-align: center;
  opacity: 0;
  pointer-events: none;
  animation: wake 1.5s ease-in;
}

.morning strong { font: italic 600 2.8rem var(--font-heading); }

@keyframes wake { from, 65% { opacity: 1; } }

@media (max-width: 760px) {
  .phone { padding: 5px; border-radius: 28px; }
  .screen { --screen-radius: 23px; }
  .status-bar { padding-top: 6px; }
  .chats :global([role="tab"]) { height: 44px; }
}
