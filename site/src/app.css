main { padding: 2px var(--margin) 16px }
main :global([role="tabpanel"]) { padding-top: 10px }
.workspace { display: grid; grid-template-columns: minmax(0, 1fr); align-items: start; gap: 14px }

@media screen and (width < 1100px) {
  .workspace:has(:global(.has-selection)) { padding-bottom: 46dvh }
}

@media (width >= 1100px) {
  .workspace { grid-template-columns: minmax(0, 1fr) 360px }
}

/* Given room, the calendar and its panel scroll by themselves, and the totals stay in sight. */
@media screen and (width >= 1100px) and (height >= 640px) {
  .workspace > :global(*) { max-height: calc(100dvh - 210px) }
}

@media print {
  main :global([role="tablist"]) { display: none }
}
