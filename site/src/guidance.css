.weak { border-color: var(--warning-mark); background: var(--warning-soft) }
.weak h2 { color: var(--warning) }
