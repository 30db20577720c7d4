article { display: grid; gap: 14px }
p { margin: 0 }

section { display: grid; gap: 4px }
.request, .turn-note { font-size: 0.82rem }
form { display: flex; align-items: center; gap: 6px; margin-top: 4px }
input { flex: 1; min-width: 0; min-height: 0; height: 30px; padding-block: 0 }
