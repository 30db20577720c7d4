header { display: flex; flex-wrap: wrap; align-items: center; gap: 2px 8px; overflow-wrap: anywhere }
h2 { flex: 1; margin: 0; font-size: 1.05rem }
p { flex-basis: 100%; margin: 0; color: var(--muted-foreground); font-size: 0.82rem }
