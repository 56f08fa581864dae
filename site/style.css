@import "stet/look";

@palette { color: #0f766e; gray: cool }

:root {
  --font-size: 14px;
  --radius: 8px;

  /* The dial is dark in both themes, as an instrument's screen is. */
  --dial: #0c1a22;
  --dial-line: #27404d;
  --dial-text: #93adba;
  --shaking: #ff7a59;
  --steady: #4ade80;
}

html, body { background: var(--sidebar) }

/* Each size of weight has a color, which its arrow on the dial shares. */
.tone-0 { --tone: #7dd3fc }
.tone-1 { --tone: #c4b5fd }
.tone-2 { --tone: #fcd34d }
.tone-3 { --tone: #f9a8d4 }
.tone-4 { --tone: #5eead4 }
.tone-5 { --tone: #bef264 }
.tone-6 { --tone: #93a5fd }
.tone-7 { --tone: #fdba74 }
.tone-8 { --tone: #e879f9 }
.tone-9 { --tone: #d6c3a5 }
.tone-trial { --tone: #ffffff }

.panel {
  display: grid;
  gap: 12px;
  align-content: start;
  padding: 16px;
  border: 1px solid var(--border);
  border-radius: 14px;
  background: var(--card);
}

.panel h2 { margin: 0; font-size: 1.05em; font-weight: 650 }
.panel p { margin: 0 }
.note { color: var(--muted-foreground); font-size: 0.93em }

.pair { display: grid; grid-template-columns: repeat(2, minmax(0, 1fr)); gap: 10px; align-items: start }
.pair input { min-width: 0; width: 100% }

@media print {
  html, body { background: none }
  :root { print-color-adjust: exact; -webkit-print-color-adjust: exact }
  .screen-only { display: none !important }
  .panel { break-inside: avoid }

  /* The page behind a record would otherwise take up blank sheets. */
  .app:has(> #record-sheet) > :not(#record-sheet) { display: none }
}
