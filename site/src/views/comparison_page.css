.comparison { display: grid; grid-template-columns: repeat(auto-fit, minmax(min(100%, 760px), 1fr)); gap: 14px }
section { padding: 14px 16px }
h2 { margin: 0; font-size: 1.05rem }
section > p { margin: 0 0 10px; font-size: 0.85rem }

.closures { grid-column: 1 / -1; order: -1 }
header { display: flex; flex-wrap: wrap; align-items: center; justify-content: space-between }
.chart { --gutter: 200px }
.street { display: grid; grid-template-columns: 140px 60px 1fr; align-items: center; row-gap: 2px; margin-top: 8px }
.street b { grid-row: span 2; font-size: 0.9rem; overflow-wrap: anywhere }
.street small { color: var(--muted-foreground); font-size: 0.72rem; line-height: 1 }
.strip { position: relative; height: 14px; border-radius: 3px; background: var(--road) }
.strip i { position: absolute; inset-block: 0; border-radius: 2px }
.baseline i { background: #9b9893 }
.planned i { background: repeating-linear-gradient(135deg, #e8620f 0 6px, #ffb27a 6px 9px) }

@media (width < 760px) {
  .chart { --gutter: 50px }
  .chart :global(.months span) { padding-left: 1px; font-size: 0.55rem }
  .street { grid-template-columns: var(--gutter) 1fr }
  .street b { grid-area: auto / 1 / auto / -1 }
}
