.no-dig { overflow: hidden }
.no-dig button { position: absolute; top: 3px; right: 4px; width: auto; min-height: 0; pointer-events: auto; padding: 0 5px; border-radius: 3px; background: var(--card); color: var(--no-dig-text); font-size: 0.68rem; font-weight: 600; white-space: nowrap }
.no-dig button.carried-over { right: auto; left: 4px }

.grip { cursor: grab; touch-action: none; pointer-events: auto }
.grip.issued { cursor: pointer }

.frame { border-radius: 2px; outline: 2px solid var(--foreground); outline-offset: 2px }

/* layout.stet places these. Where it finds no room, they lie under the blocks until they're wanted. */
.tag, .caption { position: absolute; z-index: 1; display: flex; align-items: center; justify-content: center; gap: 0; min-height: 0; padding: 0; border-radius: 4px; font-size: 0.68rem; line-height: 1; white-space: nowrap }
.tag { padding-right: 4px; background: var(--foreground); color: var(--background); font-weight: 600 }
.caption { background: var(--card); box-shadow: inset 0 0 0 1px var(--utility); color: var(--foreground) }
.caption .inscription { flex-wrap: nowrap }
.caption.chosen { outline: 2px solid var(--foreground) }
.caption.chosen, .job:hover + .leader + .caption, .tag:is(:hover, :focus-visible) { z-index: 4 }
.leader { position: absolute; z-index: 3; inset: 0; width: 100%; height: 100%; overflow: visible; stroke: var(--foreground); pointer-events: none }

/* A short job on a long street still has to be big enough to take hold of. */
.block { position: absolute; top: 50%; left: 0; translate: 0 -50%; display: flex; flex-direction: column; align-items: center; justify-content: safe center; gap: 0; width: 100%; min-width: 7px; height: 100%; min-height: 14px; padding: 0; overflow: hidden; border-radius: 3px; font-size: 0.68rem; line-height: 1.15 }
.job { z-index: 2; container-type: inline-size }
.job .block { background: var(--utility); color: var(--on-utility) }
.block.flagged { box-shadow: 0 0 0 2px var(--card), 0 0 0 4px var(--flag) }
.block[aria-current="true"] { outline: 3px solid var(--foreground); outline-offset: 0 }
.repaving-fill[aria-current="true"] { outline-color: var(--paint) }
.job:not(.behind) { z-index: 3 }
.job:not(.behind):has([aria-current="true"]) { z-index: 4 }
.title { display: none; padding: 0 3px; text-align: center; white-space: normal }

.inscription { display: flex; flex: none; flex-wrap: wrap; align-items: center; justify-content: center; gap: 1px; max-width: 100% }
.upright .inscription { flex-direction: column }
.upright b { writing-mode: vertical-rl }

.mark { display: grid; flex: none; place-items: center; width: 14px; height: 14px; border-radius: 50%; box-shadow: 0 0 0 0.5px var(--card); color: white; font-size: 9px }
.mark.flag { background: var(--flag) }
.mark.digs_alone, .mark.lock { background: var(--foreground); color: var(--background) }
.mark.clash { background: var(--paint); box-shadow: inset 0 0 0 1px var(--asphalt); color: var(--asphalt) }
.mark.exempt { background: var(--saving-fill) }

@container (width > 84px) { .title { display: block } }

/* The panel covers the lower half of a narrow screen. */
@media (width < 1100px) { .block { scroll-margin-bottom: 50dvh } }
