#dial { position: absolute; inset: 0; width: 100%; height: 100% }

text { fill: var(--dial-text); font-size: 13px; text-anchor: middle; dominant-baseline: central }

.glass { fill: var(--dial); stroke: #566370; stroke-width: 3 }
.grid { fill: none; stroke: var(--dial-line) }
.shaft { fill: #e6f0f5 }
.limit { fill: var(--steady); fill-opacity: 0.14; stroke: var(--steady); stroke-width: 1.2 }
.bare { fill: var(--dial-text) }
.effect { fill: var(--tone) }

.predicted { fill: var(--shaking); filter: drop-shadow(0 0 5px #ff7a5980) }
.predicted.within { fill: var(--steady); filter: none }

.mark circle { fill: none; stroke: #e6f0f5; stroke-width: 1.5 }
.mark text { fill: #d3e2ea; stroke: var(--dial); stroke-width: 4; paint-order: stroke }

@media (prefers-reduced-motion: no-preference) {
  .bare, .effect, .predicted { transition: d 220ms ease-out }
}

@container (max-width: 440px) {
  text { font-size: 17px }
}
