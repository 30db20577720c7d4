dl { display: grid; grid-template-columns: auto 1fr; gap: 2px 12px; margin: 0 }
dt { color: var(--muted-foreground) }
dd { margin: 0; font-weight: 600 }
.cutter { display: grid; grid-template-columns: auto 1fr auto; align-items: center; gap: 8px; width: 100%; text-align: left }
