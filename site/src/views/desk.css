.desk { max-width: 1240px; margin: 0 auto; padding: 0 24px 20px; }

header { display: flex; align-items: center; gap: 8px; min-height: 68px; }
h1 { margin: 0 auto 0 0; font-size: 1.4rem; font-style: italic; outline: none; }

main {
  display: grid;
  grid-template:
    "note phone workings" auto
    "people phone workings" 1fr
    / minmax(0, 1fr) 390px minmax(0, 1fr);
  align-items: start;
  gap: 22px clamp(20px, 2.6vw, 36px);
}

.note-area { grid-area: note; margin-top: 12px; }
.phone-area { grid-area: phone; }
.people-area { grid-area: people; }
.workings { display: grid; grid-area: workings; grid-template-columns: minmax(0, 1fr); gap: 18px; margin-top: 12px; }

/* The ranking changes height with every tap, so it goes last, where it moves nothing else. */
@media (min-width: 1121px) {
  .learned { order: -1; }
}

@media (max-width: 1120px) {
  .desk { max-width: 880px; }
  main { grid-template: "phone note" auto "phone workings" auto "phone people" 1fr / 390px minmax(0, 1fr); }
  .workings { margin-top: 0; }
}

/* The phone stays beside the panels, but only if all of it fits in the window. */
@media (760px < width <= 1120px) and (min-height: 552px) {
  .phone-area { position: sticky; top: 12px; }
}

@media (max-width: 760px) {
  .desk { --phone-height: clamp(460px, 100svh - 176px, 760px); max-width: 480px; padding: 0 8px 20px; }
  header { min-height: 46px; padding-left: 6px; }
  h1 { font-size: 1.1rem; }
  main { grid-template: "note" "phone" "workings" "people" / minmax(0, 1fr); gap: 10px; }
  .note-area { margin-top: 0; }
}
