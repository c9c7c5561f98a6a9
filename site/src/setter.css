.setter { display: grid; gap: 10px }
p { margin: 0; color: var(--dim); font-size: 0.85rem }
.lacking { color: var(--lamp) }
label { display: flex; align-items: center; gap: 10px }
input { flex: 1; min-width: 0 }
