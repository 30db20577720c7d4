ul { margin: 0; padding: 0; list-style: none }
li { display: grid; grid-template-columns: minmax(0, 1fr) auto; gap: 1px 10px; margin: 0; padding: 8px 0; border-top: 1px solid var(--border) }
li > button { grid-area: 1 / 2 / 4; align-self: center }
.movers { display: flex; flex-wrap: wrap; align-items: center; gap: 2px 6px; overflow-wrap: anywhere }
p { margin: 0; font-size: 0.82rem }
.move { color: var(--muted-foreground) }
.gains { display: flex; flex-wrap: wrap; gap: 0 12px }
