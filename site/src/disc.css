.disc {
  position: relative;
  container-type: inline-size;
  aspect-ratio: 1;
  user-select: none;
  -webkit-user-select: none;
}

.disc > svg { position: absolute; inset: 0; width: 100%; height: 100% }

/* Turned steel catches the light in fans, across fine rings that the lathe left. */
.metal {
  position: absolute;
  inset: 4.7%;
  border-radius: 50%;
  background:
    repeating-radial-gradient(circle, #ffffff14 0 1px, #0000000a 1px 3px),
    conic-gradient(from 20deg, #e9edf1, #aab4be 11%, #d9dfe5 24%, #98a3af 37%, #e9edf1 50%,
      #a5b0bb 62%, #d5dbe2 75%, #9aa5b1 88%, #e9edf1);
  box-shadow: inset 0 0 0 1px #5c6875, inset 0 0 0 5px #ffffff70, 0 10px 28px #0c1a2240;
}

@media screen and (prefers-color-scheme: dark) {
  .metal { filter: brightness(0.68) }
}

.zoom { position: absolute; top: 0; right: 0 }

.groove { fill: none; stroke: #46525f; stroke-opacity: 0.45; stroke-dasharray: 10 4 2 4 }

.hole-number {
  fill: var(--muted-foreground);
  font-size: 15px;
  font-weight: 600;
  text-anchor: middle;
  dominant-baseline: central;
}

.hole {
  position: absolute;
  aspect-ratio: 1;
  height: auto;
  min-height: 0;
  min-width: 0;
  padding: 0;
  border-radius: 50%;
  background: none;
  overflow: visible;
  translate: -50% -50%;
}

.bore {
  position: absolute;
  inset: 24%;
  display: grid;
  place-content: center;
  color: #93adba;
  font-size: 2cqw;
  line-height: 1;
  border-radius: 50%;
  background: radial-gradient(circle at 50% 62%, #2b3641, #090d11 70%);
  box-shadow: 0 0 0 2px #6f7b87, 0 1.5px 0 2.5px #ffffffb0;
}

.hole:hover { background: #ffffff59 }
.filled { cursor: grab; touch-action: none }
.helps .bore { box-shadow: 0 0 0 3px #15a34a }
.best .bore { box-shadow: 0 0 0 5px #15a34a, 0 0 12px 8px #4ade80 }
.lifted .seated { opacity: 0.35 }
.ghost-piece { position: absolute; inset: 0; opacity: 0.7 }

.advised { position: absolute; inset: 4%; border: 2px dashed #1c2833; border-radius: 50%; pointer-events: none }
.unwanted { inset: -6%; border: 3px solid #b4322a }

/* A tag can reach over the next hole, which would otherwise hide its sign. */
.hole:has(.advised) { z-index: 1 }

.tags {
  position: absolute;
  z-index: 1;
  top: calc(50% + var(--top));
  left: calc(50% + var(--left));
  display: flex;
  gap: 1px;
  translate: calc((var(--x) - 1) * 50%) calc((var(--y) - 1) * 50%);
}

.stacked { flex-direction: column }

.tag {
  padding: 0 0.3em;
  border: 1px solid #1c2833;
  border-radius: 1em;
  background: var(--tone);
  color: #111a22;
  font-size: max(10px, 2.1cqw);
  font-weight: 700;
  line-height: 1.35;
  text-align: center;
}

.minus { background: #b4322a; color: #fff }

.seated { position: absolute; inset: 0; filter: drop-shadow(0 2px 2px #0006) }

@media (prefers-reduced-motion: no-preference) {
  .seated { animation: screw-in 260ms ease-out }
}

@keyframes screw-in {
  from { scale: 1.35; rotate: -100deg }
}

@container (max-width: 440px) {
  .hole-number { font-size: 19px }
}
