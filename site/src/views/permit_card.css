section { padding: 10px; border: 1px solid var(--border); border-radius: 8px }
p { margin: 0 0 6px }
