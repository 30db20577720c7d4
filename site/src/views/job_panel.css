article { display: grid; gap: 14px }
p { margin: 0 }

header { display: grid; grid-template-columns: auto 1fr auto; align-items: center; gap: 2px 8px }
h2 { margin: 0; font-size: 1.05rem; overflow-wrap: anywhere }
.place { grid-column: 1 / -1; color: var(--muted-foreground); font-size: 0.82rem; overflow-wrap: anywhere }

section { display: grid; gap: 4px }
.request { font-size: 0.82rem }
form { display: flex; align-items: center; gap: 6px; margin-top: 4px }
input { flex: 1; min-width: 0; min-height: 0; height: 30px; padding-block: 0 }
