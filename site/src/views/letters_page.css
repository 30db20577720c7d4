.letters { display: grid; grid-template-columns: 270px minmax(0, 800px); justify-content: center; align-items: start; gap: 14px 24px }

.applicants { display: grid; gap: 4px }
.applicants button { display: grid; grid-template-columns: 1fr; gap: 2px; padding: 9px 12px; border: 1px solid transparent; border-radius: 8px; text-align: left; overflow-wrap: anywhere }
.applicants button[aria-current="true"] { border-color: var(--border); background: var(--card) }
.applicants small { display: flex; align-items: center; gap: 8px; color: var(--muted-foreground) }
.actions { justify-content: end; margin-bottom: 10px }

.paper { display: grid; gap: 14px; padding: clamp(16px, 4vw, 44px); overflow-wrap: anywhere }
.paper header { display: flex; flex-wrap: wrap; align-items: baseline; justify-content: space-between; gap: 0 12px; padding-bottom: 10px; border-bottom: 2px solid var(--foreground) }
h2, h3, p, dl, dd { margin: 0 }
h2 { font-size: 1.15rem }
h3 { margin-bottom: 6px; font-size: 0.95rem }
section { padding: 10px 14px; border: 1px solid var(--border); border-radius: 8px; break-inside: avoid }
section.changed { background: color-mix(in srgb, var(--paint) 13%, transparent) }
dl { display: grid; grid-template-columns: 7.5em 1fr; gap: 2px 10px; font-size: 0.9rem }
dt { color: var(--muted-foreground); font-weight: 400 }

@media (width < 760px) {
  .letters { grid-template-columns: minmax(0, 1fr) }
  .applicants { display: flex; overflow-x: auto }
  .applicants button { flex: none; width: auto }
  dl { grid-template-columns: 1fr }
}

@media print {
  .letters { display: block }
  .applicants, .actions { display: none }
  .paper { padding: 0; border: 0 }
}
