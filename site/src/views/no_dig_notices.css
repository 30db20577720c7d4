.notice { display: grid; grid-template-columns: auto 1fr; gap: 8px; padding: 10px; border-radius: 8px; background: color-mix(in srgb, var(--tone) 10%, transparent); overflow-wrap: anywhere }
.notice > :global(svg) { margin-top: 3px; color: var(--tone) }
.notice button { border: 1px solid var(--border); background: var(--card) }
.notice p { margin: 0 0 6px }
.flag { --tone: var(--no-dig-text) }
.exempt { --tone: var(--saving) }
