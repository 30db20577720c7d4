.outline { z-index: 4; border: 2px dashed var(--foreground); border-radius: 3px }
.readout { position: absolute; bottom: calc(100% + 5px); left: -2px; padding: 1px 7px; border-radius: 4px; background: var(--foreground); color: var(--background); font-size: 0.75rem; font-weight: 600; white-space: nowrap }

.arrow { z-index: 1; color: var(--saving) }
.arrow.earlier { scale: -1 1 }
.arrow::before { content: ""; position: absolute; inset: calc(50% - 1px) 6px auto 0; border-top: 2px dashed }
.arrow::after { content: ""; position: absolute; top: calc(50% - 5px); right: 0; border: solid transparent; border-width: 5px 0 5px 8px; border-left-color: currentColor }

.leeway { border-radius: 3px; background: color-mix(in srgb, var(--utility) 16%, transparent) }
.asked { border: 2px dashed var(--utility); border-radius: 3px }
