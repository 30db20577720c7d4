.overview { display: grid; gap: 10px }
p { margin: 0; font-size: 0.82rem }
header { display: flex; align-items: center; justify-content: space-between; gap: 8px }
h2 { margin: 0; font-size: 1.05rem }

.concern { display: flex; flex-wrap: wrap; align-items: center; gap: 4px; padding: 8px 10px; border-radius: 8px; background: color-mix(in srgb, var(--tone) 11%, transparent) }
.concern b { margin-right: auto; color: var(--tone); font-size: 0.85rem }
.concern button { display: flex; width: auto; min-height: 24px; align-items: center }
[data-warning] { --tone: light-dark(#855300, #f5c15c) }
[data-warning="flag"] { --tone: var(--no-dig-text) }
.settled { padding: 16px; border: 1px dashed var(--border); border-radius: 8px; color: var(--muted-foreground); text-align: center }
