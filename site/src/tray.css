.tray { container-type: inline-size; gap: 6px; padding: 10px 10px 6px }

.bins { display: grid; grid-template-columns: repeat(auto-fit, minmax(68px, 1fr)); gap: 6px }

.bin {
  display: grid;
  justify-items: center;
  gap: 4px;
  height: auto;
  padding: 9px 0 6px;
  border-radius: 9px;
  background: var(--secondary);
  box-shadow: inset 0 2px 4px #0002;
  color: var(--muted-foreground);
  font-size: 0.9em;
  white-space: nowrap;
  cursor: grab;
  touch-action: none;
  user-select: none;
  -webkit-user-select: none;
}

.bin b { color: var(--foreground) }
.bin:hover:enabled { background: var(--accent) }
.bin[aria-pressed="true"]:enabled { background: var(--selected); box-shadow: inset 0 0 0 2px var(--ring) }
.bin:disabled { opacity: 0.4; cursor: not-allowed }
.plugs { background: none; box-shadow: inset 0 0 0 1px var(--border) }

.sample { width: 42px; filter: drop-shadow(0 2px 1.5px #0005) }

footer { display: flex; align-items: center; gap: 6px; min-height: 34px; padding-left: 4px }
footer p { flex: 1; color: var(--muted-foreground); font-size: 0.93em }
footer p[role="status"] { color: var(--foreground) }

@container (max-width: 520px) {
  .bins { grid-template-columns: repeat(auto-fit, minmax(44px, 1fr)); gap: 4px }
  .bin { align-content: start; font-size: 0.8em }
  .bin span { display: grid; justify-items: center; line-height: 1.2 }
  .sample { width: 36px }
}
