.lane { display: grid; grid-template-columns: var(--gutter) 1fr; margin-top: 4px }
.lane > header { grid-column: 1 / -1; justify-self: start; position: sticky; left: 0; display: flex; align-items: center; gap: 4px; padding: 0 14px }
h3 { margin: 0; font-size: 0.92rem }
header small { color: var(--muted-foreground); font-size: 0.75rem }

.ruler { position: sticky; left: 0; z-index: 1; display: flex; flex-direction: column; justify-content: space-between; padding-right: 6px; background: var(--card); color: var(--muted-foreground); font-size: 0.68rem; text-align: right; white-space: nowrap }
.track { position: relative; isolation: isolate; height: 104px; border-radius: 4px; background: var(--road); user-select: none }

.gridline { position: absolute; inset-block: 0; border-left: 1px solid var(--card) }
.gridline.today { border-left: 2px dotted var(--primary) }

.area { position: absolute; pointer-events: none }
.no-dig { overflow: hidden }
.no-dig button { position: absolute; top: 3px; right: 4px; width: auto; min-height: 0; pointer-events: auto; padding: 0 5px; border-radius: 3px; background: var(--card); color: var(--no-dig-text); font-size: 0.68rem; font-weight: 600; white-space: nowrap }

.no-dig button.carried-over { right: auto; left: 4px }

.grip { cursor: grab; touch-action: none; pointer-events: auto }
.track:has(.outline), .track:has(.outline) .grip { cursor: grabbing }
.outline { z-index: 4; border: 2px dashed var(--foreground); border-radius: 3px }
.readout { position: absolute; bottom: calc(100% + 5px); left: -2px; padding: 1px 7px; border-radius: 4px; background: var(--foreground); color: var(--background); font-size: 0.75rem; font-weight: 600; white-space: nowrap }

.arrow { z-index: 1; color: var(--saving) }
.arrow.earlier { scale: -1 1 }
.arrow::before { content: ""; position: absolute; inset: calc(50% - 1px) 6px auto 0; border-top: 2px dashed }
.arrow::after { content: ""; position: absolute; top: calc(50% - 5px); right: 0; border: solid transparent; border-width: 5px 0 5px 8px; border-left-color: currentColor }

.frame { border-radius: 2px; outline: 2px solid var(--foreground); outline-offset: 2px }
.tag { position: absolute; z-index: 3; top: -4px; left: calc(100% + 3px); display: flex; align-items: center; gap: 0; width: auto; min-height: 0; padding: 0 6px 0 1px; border-radius: 0 4px 4px 0; background: var(--foreground); color: var(--background); font-size: 0.68rem; font-weight: 600; line-height: 1.6; white-space: nowrap }

/* A short job on a long street still has to be big enough to take hold of. */
.block { position: absolute; top: 50%; left: 0; translate: 0 -50%; display: flex; flex-direction: column; align-items: center; justify-content: center; gap: 0; width: 100%; min-width: 7px; height: 100%; min-height: 14px; padding: 0; overflow: hidden; border-radius: 3px; font-size: 0.68rem; line-height: 1.15 }
.job { z-index: 2; container-type: inline-size }
.job .block { background: var(--utility); color: var(--on-utility) }
.block.flagged { box-shadow: 0 0 0 2px var(--card), 0 0 0 4px var(--flag) }
.block[aria-current="true"] { outline: 3px solid var(--foreground); outline-offset: 0 }
.job:has([aria-current="true"]) { z-index: 3 }
.leeway { border-radius: 3px; background: color-mix(in srgb, var(--utility) 16%, transparent) }
.asked { border: 2px dashed var(--utility); border-radius: 3px }
.title { display: none; padding: 0 3px; text-align: center; white-space: normal }

.mark { position: absolute; top: -9px; right: -11px; display: grid; place-items: center; width: 17px; height: 17px; border-radius: 50%; color: white; font-size: 10px }
.mark.flag { background: var(--flag) }
.mark.exempt { background: var(--saving-fill) }

@container (width < 22px) { .block b { writing-mode: vertical-rl } }
@container (width < 11px) { .block b { display: none } }
@container (width > 84px) { .title { display: block } }
