.readout { gap: 2px; border-color: var(--dial-line); background: var(--dial); color: #e6f0f5 }
.readout h2 { color: var(--dial-text); font-size: 1em }
.readout .waiting { padding-block: 8px; color: var(--dial-text) }

.prediction { --state: var(--shaking); display: grid; gap: 4px }
.prediction.within { --state: var(--steady) }

#predicted { font-size: 1.2em; font-variant-numeric: tabular-nums }
#predicted strong { color: var(--state); font-size: 2.3em; line-height: 1.1; letter-spacing: -0.02em }

.verdict { display: flex; flex-wrap: wrap; justify-content: space-between; gap: 0 8px; font-size: 0.93em }
.verdict span { color: var(--dial-text) }
.verdict b { color: var(--state) }

.legend {
  display: flex;
  flex-wrap: wrap;
  gap: 0 10px;
  margin: 4px 0 0;
  padding: 8px 0 0;
  border-top: 1px solid var(--dial-line);
  color: var(--dial-text);
  font-size: 0.8em;
  list-style: none;
}

.legend li { display: flex; align-items: center; gap: 4px; margin: 0 }
.legend li::before { content: ""; width: 12px; height: 2px; background: var(--dial-text) }
.legend .key-predicted::before { height: 5px; background: var(--state) }
.legend .key-effect::before { background: linear-gradient(90deg, #f9a8d4 50%, #fcd34d 50%) }
.legend .key-limit::before { width: 9px; height: 9px; border: 1px solid var(--steady); border-radius: 50%; background: none }

svg { width: 100%; max-height: 64px; overflow: hidden }
path { fill: none; stroke-linejoin: round }
.before { stroke: #44606f; stroke-width: 1.2 }
.now { stroke: var(--state); stroke-width: 2.2 }

@media (prefers-reduced-motion: no-preference) {
  .now { transition: d 220ms ease-out }
  .waves { animation: scroll 4s linear infinite }
}

@keyframes scroll {
  to { translate: -100px 0 }
}
