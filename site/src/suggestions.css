.offers { display: grid; grid-auto-columns: 1fr; grid-auto-flow: column; gap: 6px; border: 0; box-shadow: none; overflow: visible }

.offers :global([role="tab"]) {
  justify-content: center;
  height: auto;
  margin: 0;
  padding: 6px 2px;
  border: 1px solid var(--border);
  border-radius: var(--radius);
  box-shadow: none;
}

.offers :global([aria-selected="true"]) { border-color: var(--ring); background: var(--selected) }

.offer { display: grid; font-size: 0.93em; text-align: center; white-space: normal }
.offer span { font-weight: 400; font-variant-numeric: tabular-nums }

.details { display: grid; gap: 10px; margin: 0; padding: 0 }

.steps { margin: 0; padding: 0; list-style: none }
.steps li { display: flex; align-items: center; gap: 10px; margin: 0; padding: 6px 0; border-bottom: 1px solid var(--border) }
.token { flex: none; width: 28px }
.words { flex: 1; font-weight: 550; text-wrap: balance }
.removal .words { color: var(--destructive) }
.drawn { display: flex; align-items: center; gap: 3px }
