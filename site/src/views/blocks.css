.no-dig { overflow: hidden }
.no-dig button { position: absolute; top: 3px; right: 4px; width: auto; min-height: 0; pointer-events: auto; padding: 0 5px; border-radius: 3px; background: var(--card); color: var(--no-dig-text); font-size: 0.68rem; font-weight: 600; white-space: nowrap }
.no-dig button.carried-over { right: auto; left: 4px }

.grip { cursor: grab; touch-action: none; pointer-events: auto }
.grip.issued { cursor: pointer }

.frame { border-radius: 2px; outline: 2px solid var(--foreground); outline-offset: 2px }
.tag { position: absolute; z-index: 3; top: -4px; left: calc(100% + 3px); display: flex; align-items: center; gap: 0; width: auto; min-height: 0; padding: 0 6px 0 1px; border-radius: 0 4px 4px 0; background: var(--foreground); color: var(--background); font-size: 0.68rem; font-weight: 600; line-height: 1.6; white-space: nowrap }

/* A short job on a long street still has to be big enough to take hold of. */
.block { position: absolute; top: 50%; left: 0; translate: 0 -50%; display: flex; flex-direction: column; align-items: center; justify-content: center; gap: 0; width: 100%; min-width: 7px; height: 100%; min-height: 14px; padding: 0; overflow: hidden; border-radius: 3px; font-size: 0.68rem; line-height: 1.15 }
.job { z-index: 2; container-type: inline-size }
.job .block { background: var(--utility); color: var(--on-utility) }
.block.flagged { box-shadow: 0 0 0 2px var(--card), 0 0 0 4px var(--flag) }
.block[aria-current="true"] { outline: 3px solid var(--foreground); outline-offset: 0 }
.repaving-fill[aria-current="true"] { outline-color: var(--paint) }
.job:has([aria-current="true"]) { z-index: 3 }
.title { display: none; padding: 0 3px; text-align: center; white-space: normal }

.mark { position: absolute; top: -9px; right: -11px; display: grid; place-items: center; width: 17px; height: 17px; border-radius: 50%; color: white; font-size: 10px }
.mark.flag { background: var(--flag) }
.mark.lock { inset: auto auto -9px -8px; background: var(--foreground); color: var(--background) }
.mark.alone { inset: -9px auto auto -8px; background: var(--foreground); color: var(--background) }
.mark.clash { top: auto; bottom: -9px; background: var(--paint); color: var(--asphalt) }
.mark.exempt { background: var(--saving-fill) }

@container (width < 22px) { .block b { writing-mode: vertical-rl } }
@container (width < 11px) { .block b { display: none } }
@container (width > 84px) { .title { display: block } }

/* The panel covers the lower half of a narrow screen. */
@media (width < 1100px) { .block { scroll-margin-bottom: 50dvh } }
