.overdue { display: flex; flex-wrap: wrap; align-items: center; gap: 4px 10px; margin: 0 12px 8px; padding: 6px 10px }
.message { flex: 1 1 12em }
p { margin: 0 }
