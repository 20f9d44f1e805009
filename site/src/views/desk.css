.desk { max-width: 1240px; margin: 0 auto; padding: 0 24px 20px; }

header { display: flex; align-items: center; gap: 8px 16px; min-height: 68px; }
h1 { margin: 0 auto 0 0; font-size: 1.4rem; font-style: italic; }

main {
  display: grid;
  grid-template: "note middle right" auto "left middle right" 1fr / 1fr 390px 1fr;
  align-items: start;
  gap: 24px 36px;
}

.note { grid-area: note; margin-top: 12px; }
.right { display: grid; grid-area: right; gap: 18px; margin-top: 12px; }
.middle { grid-area: middle; }
.left { grid-area: left; }

/* The ranking changes height with every tap, so it goes last, where it moves nothing else. */
.learned { order: -1; }
