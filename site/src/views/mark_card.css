section { display: flex; align-items: center; justify-content: space-between; gap: 10px }
p { margin: 0; font-size: 0.82rem }
button { flex: none }
