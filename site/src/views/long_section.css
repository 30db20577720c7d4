svg { display: block; width: 100%; max-width: 440px; font-size: 10px }
.ground { fill: light-dark(#a98a5e, #3b3122) }
.dug { fill: light-dark(#f1e6d0, #6b5b41) }
.road { fill: light-dark(var(--asphalt), #000) }
.patch { fill: #8b8985; stroke: var(--card); stroke-width: 0.75 }
.patch.shared { fill: #2fae66 }
.length { fill: var(--muted-foreground); text-anchor: middle }
.length.shared { fill: var(--saving); font-weight: 700 }
.pipe { fill: var(--utility); stroke: #0005; stroke-width: 0.5 }
.label { fill: light-dark(#2b2114, #fff); font-weight: 600 }
.label.code { font-size: 9px }
