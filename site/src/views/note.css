.note { padding: 22px 20px 14px; rotate: -1.2deg; }
h2 { margin: 0 0 6px; font: 700 0.8rem var(--font-sans); letter-spacing: 0.06em; text-transform: uppercase; }
ol { margin: 0; padding: 0; list-style: none; }
li { display: flex; align-items: center; gap: 8px; margin: 0; padding: 3px 0; border-bottom: 1px solid #0002; }

.words { flex: 1; font: italic 600 1.3rem/1.3 var(--font-heading); }
.standing { display: flex; align-items: center; gap: 3px; color: #9c2a17; font-size: 0.8rem; font-weight: 700; white-space: nowrap; }
.ready .standing { color: #17603f; }

.summary { margin: 10px 0 2px; font-size: 0.82rem; line-height: 1.4; }
details { margin: 0; padding: 0; border: 0; font-size: 0.82rem; }
summary { padding: 2px 0; color: inherit; }
