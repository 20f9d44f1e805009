.desk { max-width: 1240px; margin: 0 auto; padding: 0 24px 20px; }

header { display: flex; align-items: center; gap: 8px 16px; min-height: 68px; }
h1 { margin: 0 auto 0 0; font-size: 1.4rem; font-style: italic; }

main {
  display: grid;
  grid-template: "note middle right" auto "left middle right" 1fr / 1fr 390px 1fr;
  align-items: start;
  gap: 24px 36px;
}

.middle { grid-area: middle; }
.left { grid-area: left; }
