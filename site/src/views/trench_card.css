section { padding-top: 12px; border-top: 1px solid var(--border) }
h3 { margin: 0; font-size: 0.95rem }
p { margin: 0 }
.closed { margin-bottom: 8px; font-size: 0.82rem }

ol, ul { margin: 6px 0; padding: 0; list-style: none }
li { margin: 0 }
.crews button { display: grid; grid-template-columns: 40px 1fr auto; align-items: center; gap: 8px; width: 100%; padding: 4px 6px; border-radius: 6px; text-align: left }
.crews button > :global(.job-code) { text-align: center }
.crews button[aria-current="true"] { background: var(--muted) }
.total { display: flex; justify-content: space-between; padding: 1px 6px }

details { margin-top: 6px; padding: 0 6px; font-size: 0.82rem }
.pieces li { display: grid; grid-template-columns: 6.2em 1fr; gap: 8px; padding: 3px 0 }
.pieces span { display: block }
