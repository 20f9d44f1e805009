/* A reversed column starts out scrolled to its end, and stays there as messages arrive. */
.scroller {
  display: flex;
  flex: 1;
  flex-direction: column-reverse;
  min-height: 0;
  overflow-y: auto;
  scrollbar-width: thin;
  outline-offset: -3px;
}

/* This is positioned so that the unseen senders scroll with their lines. */
.lines { position: relative; display: flex; flex-direction: column; gap: 5px; padding: 12px 14px; }
.sender { user-select: none; }

h3 {
  margin: 12px 0 4px;
  color: var(--screen-muted);
  font: 600 0.7rem var(--font-sans);
  letter-spacing: 0.08em;
  text-align: center;
  text-transform: uppercase;
}

.bubble, .typing {
  max-width: 84%;
  margin: 0;
  padding: 8px 13px;
  border-radius: 18px;
  font-size: 0.94rem;
  line-height: 1.35;
  animation: arrive 0.25s ease-out;
}

.theirs, .typing { align-self: start; border-bottom-left-radius: 5px; background: var(--screen-raised); }

.mine {
  position: relative;
  align-self: end;
  margin: 5px 0;
  border-bottom-right-radius: 5px;
  background: #f7f1e6;
  color: var(--ink);
  line-height: 1.55;
}

.reuse { position: absolute; inset: 0; width: 100%; border-radius: inherit; cursor: pointer; }

/* The mark is in the room that a bubble leaves beside it, so it moves no words. */
.reuse-mark {
  position: absolute;
  top: calc(50% - 15px);
  right: calc(100% + 6px);
  display: grid;
  place-items: center;
  width: 30px;
  height: 30px;
  border: 1px solid var(--screen-muted);
  border-radius: 50%;
  background: var(--screen-raised);
  color: #f7f1e6;
}

.reuse:hover .reuse-mark { background: #f7f1e6; color: var(--ink); }

.typing { display: flex; gap: 4px; padding: 14px; }
.typing i { width: 7px; height: 7px; border-radius: 50%; background: var(--screen-muted); animation: blink 0.9s infinite; }
.typing i:nth-child(2) { animation-delay: 0.15s; }
.typing i:nth-child(3) { animation-delay: 0.3s; }

@keyframes arrive { from { transform: translateY(8px) scale(0.96); } }
@keyframes blink { 50% { opacity: 0.25; } }
