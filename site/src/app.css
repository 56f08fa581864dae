.app { max-width: 1560px; margin: 0 auto; padding: 0 16px 16px }

.top { display: flex; align-items: center; gap: 8px; min-height: 56px }
.top h1 { margin: 0; font-size: 1.25em; white-space: nowrap }

main {
  display: grid;
  grid-template: "runs stage advice" / 300px minmax(0, 1fr) 340px;
  gap: 16px;
  align-items: start;
}

/* The rotor and the tray both stay in view, so that a drag never needs a scroll. */
.stage {
  grid-area: stage;
  position: sticky;
  top: 8px;
  display: grid;
  grid-template-columns: minmax(0, 1fr);
  gap: 8px;
  justify-self: center;
  width: min(100%, max(420px, 100dvh - 230px));
}

.advice { grid-area: advice; display: grid; gap: 12px }
.runs { grid-area: runs; display: grid; gap: 12px }
