@import "stet/look";

@palette { color: #d9570f; gray: warm }

:root {
  --font-size: 15px;
  --margin: max(clamp(12px, 2vw, 24px), (100vw - 1680px) / 2);
  --gutter: 56px;

  --asphalt: #26272b;
  --paint: #ffc933;
  --road: light-dark(#f0ede7, #2a2926);
  --earth: light-dark(#dcc7a4, #63533a);
  --flag: #d92d20;
  --no-dig-text: light-dark(#a8281d, #ffa69c);
  --saving: light-dark(#15703c, #7fe0a6);
  --saving-fill: #1c8049;
}

html, body { background: light-dark(#f7f5f1, #141312) }

[data-utility] { --on-utility: white }
[data-utility="water"] { --utility: #1f6fd1 }
[data-utility="gas"] { --utility: #f5bd1f; --on-utility: #2b2100 }
[data-utility="cable"] { --utility: #8a4fd3 }
[data-utility="sewer"] { --utility: #1d8560 }
[data-utility="power"] { --utility: #f08035; --on-utility: #2e1400 }

/* The calendar and its legend share these fills. */
.swatch { display: inline-block; flex: none; width: 12px; height: 12px; border-radius: 3px }
.swatch[data-utility] { background: var(--utility) }
.trench-fill { background: var(--earth) }
.resurfacing-fill { background: light-dark(#8b8985, #97948e) }
.repaving-fill, .repaving-fill:hover {
  background:
    repeating-linear-gradient(var(--paint) 0 6px, transparent 6px 11px) center / 2px 100% no-repeat,
    light-dark(var(--asphalt), #050505);
}
.no-dig-fill { background: repeating-linear-gradient(135deg, #d92d2038 0 5px, #d92d2012 5px 10px) }

.panel { --row-background: var(--card); min-width: 0; border: 1px solid var(--border); border-radius: 10px; background: var(--card) }
.job-code { flex: none; padding: 1px 6px; border-radius: 4px; background: var(--utility); color: var(--on-utility); font-size: 0.75rem; font-weight: 700; white-space: nowrap }
.saving { color: var(--saving); font-weight: 600 }

/* A job's tooltip may hang over the next job. */
[role="tooltip"] { pointer-events: none }

.form-dialog { width: min(560px, 100vw - 24px); max-width: none }
.fields { display: grid; grid-template-columns: repeat(6, 1fr); align-items: start; gap: 12px }
.fields > * { grid-column: span 2; min-width: 0; margin: 0 }
.fields > .half { grid-column: span 3 }
.fields > .whole { grid-column: 1 / -1 }
.fields input, .fields select, .fields textarea { width: 100%; min-width: 0 }

@media (width < 520px) {
  .fields > * { grid-column: span 3 }
}
