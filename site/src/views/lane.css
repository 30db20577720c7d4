.lane { display: grid; grid-template-columns: var(--gutter) 1fr; margin-top: 4px }
.lane > header { grid-column: 1 / -1; justify-self: start; position: sticky; left: 0; display: flex; align-items: center; gap: 4px; padding: 0 14px }
h3 { margin: 0; font-size: 0.92rem }
header small { color: var(--muted-foreground); font-size: 0.75rem }

.ruler { position: sticky; left: 0; z-index: 1; display: flex; flex-direction: column; justify-content: space-between; padding-right: 6px; background: var(--card); color: var(--muted-foreground); font-size: 0.68rem; text-align: right; white-space: nowrap }
.track { position: relative; isolation: isolate; border-radius: 4px; background: var(--road); user-select: none }

.gridline { position: absolute; inset-block: 0; border-left: 1px solid var(--card) }
.gridline.today { border-left: 2px dotted var(--primary) }
.track.dragging { cursor: grabbing }
