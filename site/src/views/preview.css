/* The preview lies over the empty bar, so it moves nothing. If the window's edge cuts the bar off,
   it slides up this track beside Send, and so is in view whenever Send is. With a large font it
   hangs over the phone's bottom edge, since there's no room above when Send is at the window's top. */
.preview-track { --reach: 100vh; position: absolute; inset: calc(-1 * var(--reach)) var(--room-for-send) auto 0; pointer-events: none; }
.preview-track::before { content: ""; display: block; height: var(--reach); }

.preview {
  position: sticky;
  bottom: 0;
  padding: 2px 0 2px 6px;
  border-radius: 0 0 8px 8px;
  background: var(--screen-black);
  color: #d6d1e2;
  font-size: 0.8rem;
  line-height: 1.3;
}

p { margin: 0; }
.meaning, b { color: #f4f0fa; font-weight: 650; }
.meaning { font-size: 0.86rem; }
.verdict { color: #7fe0b8; font-weight: 650; }
.unsaid, .last-chance { color: #ff9d86; font-weight: 650; }
