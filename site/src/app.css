main { padding: 2px var(--margin) 32px }
main :global([role="tabpanel"]) { padding-top: 10px }
.workspace { display: grid; grid-template-columns: minmax(0, 1fr) 360px; align-items: start; gap: 14px }

@media (width < 1100px) {
  .workspace { grid-template-columns: minmax(0, 1fr) }
}

@media print {
  main :global([role="tablist"]) { display: none }
}
