.piece { display: block; overflow: visible; pointer-events: none }

.head {
  fill: color-mix(in oklab, var(--tone), #1b2530 26%);
  stroke: color-mix(in oklab, var(--tone), #10161d 62%);
  stroke-width: 1.5;
  stroke-linejoin: round;
}

.face { fill: var(--tone); stroke: #fff8; stroke-width: 1 }

text { fill: #111a22; font-weight: 700; text-anchor: middle; dominant-baseline: central }

.plug { fill: #b4322a; stroke: #6f1a15; stroke-width: 2 }
.cross { stroke: #ffe9e6; stroke-width: 3.5; stroke-linecap: round }
