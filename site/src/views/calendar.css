section { display: flex; flex-direction: column }
.toolbar { display: flex; flex-wrap: wrap; align-items: center; gap: 8px; padding: 8px 12px }
.year { display: flex; align-items: center; gap: 2px }
.toolbar .year { margin-right: auto }
.year h2 { margin: 0; font-size: 1.15rem; font-variant-numeric: tabular-nums }
.year small { margin-left: 8px }

.scroller { overflow: auto; scroll-padding: 56px 24px 12px 80px }
.sheet { padding: 0 12px 8px 0 }

.months { position: sticky; top: 0; z-index: 2; display: flex; padding-left: var(--gutter); background: var(--card); color: var(--muted-foreground); font-size: 0.75rem; font-weight: 600 }
.months span { padding: 2px 0 2px 5px; border-left: 1px solid var(--border); overflow: hidden }

.legend { display: flex; flex-wrap: wrap; gap: 2px 10px; margin: 0; padding: 7px 14px; border-top: 1px solid var(--border); list-style: none; color: var(--muted-foreground); font-size: 0.75rem }
.legend li { display: flex; align-items: center; gap: 5px; margin: 0 }
.key.suggested { width: 16px; border-top: 2px dashed var(--saving) }
.key.today { height: 14px; border-left: 2px dotted var(--primary) }
