.app { max-width: 1560px; margin: 0 auto; padding: 0 16px 16px }

.top { display: flex; align-items: center; gap: 8px; min-height: 56px }
.top h1 { margin: 0; font-size: 1.25em; white-space: nowrap }

main {
  display: grid;
  grid-template: "runs stage advice" / 300px minmax(0, 1fr) 340px;
  gap: 16px;
  align-items: start;
}

/* The rotor and the tray both stay in view, so that a drag never needs a scroll. */
.stage {
  grid-area: stage;
  position: sticky;
  top: 8px;
  display: grid;
  grid-template-columns: minmax(0, 1fr);
  gap: 8px;
  justify-self: center;
  width: min(100%, max(420px, 100dvh - 230px));
}

.advice { grid-area: advice; display: grid; gap: 12px }
.runs { grid-area: runs; display: grid; gap: 12px }

.badge { white-space: nowrap }

@media screen and (max-width: 1120px) {
  main { grid-template: "stage advice" "runs runs" / minmax(0, 1fr) 320px }
  .stage { position: static }
  .runs { grid-template-columns: repeat(auto-fit, minmax(290px, 1fr)) }
}

@media screen and (max-width: 760px) {
  .app { padding-inline: 10px }
  .top h1 { font-size: 1.1em }
  main { display: flex; flex-direction: column; align-items: stretch; gap: 12px }
  .stage { align-self: center; width: min(100%, 560px) }
  .advice, .runs { display: contents }
}

@media print {
  .app { zoom: 0.8 }
  main { grid-template: "stage advice" auto "runs advice" 1fr / minmax(0, 1fr) 380px }
  .stage { position: static; width: 100% }
}
