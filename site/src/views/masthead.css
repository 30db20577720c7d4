.masthead { position: relative; display: grid; gap: 12px; padding: 12px var(--margin) 22px; background: var(--asphalt); color: white }

/* The line down the middle of a road. */
.masthead::after { content: ""; position: absolute; inset: auto 0 6px; height: 3px; background: repeating-linear-gradient(90deg, var(--paint) 0 34px, transparent 34px 56px) }

.top { display: flex; flex-wrap: wrap; align-items: center; gap: 8px }
h1 { display: flex; align-items: center; gap: 14px; margin: 0 auto 0 4px; font-size: 1.25rem }
.sign { display: grid; place-items: center; width: 28px; height: 28px; rotate: 45deg; border-radius: 5px; background: var(--paint); color: var(--asphalt); font-size: 17px }
.sign :global(svg) { rotate: -45deg }

@media (width < 520px) {
  .top { gap: 2px }
  h1 { gap: 10px; font-size: 1rem }
}

@media print {
  .masthead { display: none }
}
