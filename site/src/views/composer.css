/* However large the font, neither the bar nor the draft can stretch this past its room, and move Send. */
.composer {
  --round-size: 40px;
  --entry-gap: 6px;
  --room-for-send: calc(var(--round-size) + var(--entry-gap)); /* The preview keeps out of this. */
  display: grid;
  grid-template: minmax(0, 1fr) auto / minmax(0, 1fr);
  gap: 8px;
  min-height: 0;
  padding: 8px 10px 10px;
  background: var(--screen-black);
  outline: none;
}

/* The buttons stay where they are when the draft takes another line. */
.entry { display: flex; align-items: end; gap: var(--entry-gap); }

.draft {
  flex: 1;
  min-height: 40px;
  max-height: 100%;
  margin: 0;
  padding: 7px 14px;
  overflow-y: auto;
  scrollbar-width: thin;
  border: 1px solid #3b3648;
  border-radius: 20px;
  font-size: 0.94rem;
  line-height: 1.6;
}

.placeholder { color: var(--screen-muted); }

button { display: flex; align-items: center; justify-content: center; cursor: pointer; }
.round { flex: none; width: var(--round-size); height: var(--round-size); border-radius: 50%; background: var(--screen-raised); font-size: 1.15rem; }
.round:disabled { opacity: 0.35; cursor: default; }
.send:enabled { background: #f7f1e6; color: var(--ink); animation: beckon 1.6s infinite; }

.bar { position: relative; display: flex; gap: 6px; height: 68px; }

.suggestion, .next {
  flex: 1;
  min-width: 0;
  padding: 4px 6px;
  border-radius: 14px;
  color: var(--ink);
  font-weight: 650;
  text-align: center;
  transition: transform 0.1s, filter 0.1s;
}

.suggestion { position: relative; flex-direction: column; gap: 3px; background: var(--habit); font-size: 0.86rem; line-height: 1.1; }
.next { gap: 8px; margin: 8px 0; background: #f7f1e6; }
.suggestion:hover, .next:hover { filter: brightness(1.08); transform: translateY(-2px); }
.suggestion:active, .next:active { transform: translateY(1px); }

.next[aria-disabled="true"] {
  background: none;
  color: var(--screen-muted);
  font-size: 0.85rem;
  font-weight: 400;
  opacity: 1;
  pointer-events: none;
}

.pin {
  position: absolute;
  top: -6px;
  right: -2px;
  display: grid;
  place-items: center;
  width: 22px;
  height: 22px;
  background: #fff3ae;
  box-shadow: 0 1px 3px #0008;
  rotate: 10deg;
}

@keyframes beckon { from { box-shadow: 0 0 0 0 #f7f1e699; } 70%, to { box-shadow: 0 0 0 9px #f7f1e600; } }
