dl { display: grid; grid-template-columns: auto minmax(0, 1fr); gap: 8px 20px; align-items: baseline }
dt, dd { margin: 0; overflow-wrap: anywhere }
dt { color: var(--muted-foreground) }

/* This makes up for the zoom that fits the rig's sheet on the paper. */
@media print {
  h2, dl { zoom: 1.4 }
}
