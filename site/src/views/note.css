.note { padding: 22px 20px 14px; rotate: -1.2deg; }
h2 { margin: 0 0 6px; font: 700 0.8rem var(--font-sans); letter-spacing: 0.06em; text-transform: uppercase; }
ol { margin: 0; padding: 0; list-style: none; }
li { display: flex; align-items: center; gap: 8px; margin: 0; padding: 3px 0; border-bottom: 1px solid #0002; }

.words { flex: 1; font: italic 600 1.3rem/1.3 var(--font-heading); }

/* There's always room for a shift, so that a preview moves nothing. */
.progress { display: grid; align-content: center; justify-items: end; height: 2.2em; font-size: 0.8rem; font-weight: 700; line-height: 1.1; }
.standing, .shift, .shift > span { display: flex; align-items: center; gap: 3px; white-space: nowrap; }
.standing { color: #9c2a17; }
.ready .standing { color: #17603f; }

/* A gain is dark and round and a loss is pale and square, and their arrows differ too. */
.shift { padding: 0 0.4em; }
.gain { border-radius: 0.6em; background: #17603f; color: #fff; }
.loss { background: #ffcdb8; color: #7d1f10; }

.summary { margin: 10px 0 2px; font-size: 0.82rem; line-height: 1.4; }
.lost { color: #9c2a17; font-weight: 700; }
details { margin: 0; padding: 0; border: 0; font-size: 0.82rem; }
summary { padding: 2px 0; color: inherit; }

/* On a phone the note is a strip, so that it fits on the screen along with the suggestions.
   Its summary is only spoken, unless the week is lost, which its lines can't show. */
@media (max-width: 760px) {
  .note { padding: 8px 10px 4px; rotate: none; }
  .note::before, .note :global(.habit-dot) { display: none; }
  h2 { margin: 0; font-size: 0.7rem; }
  ol { display: flex; justify-content: space-between; gap: 5px; }
  li { display: block; border: 0; }
  .words { padding-bottom: 1px; border-bottom: 3px solid var(--habit); font-size: min(3.9vw, 1.05rem); white-space: nowrap; }
  .progress { place-content: start; justify-items: start; height: 2.4em; margin-top: 4px; font-size: min(2.6vw, 0.72rem); line-height: 1.2; }
  .summary { margin: 2px 0; font-size: 0.75rem; line-height: 1.25; }
  .summary:not(.lost) { position: absolute; width: 1px; height: 1px; overflow: hidden; clip-path: inset(50%); }
  summary { padding: 0; font-size: 0.75rem; }
}
