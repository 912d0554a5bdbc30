.undo { display: flex; gap: 0.75rem; align-items: center; justify-content: space-between; padding: 0.6rem 0.7rem; border-radius: var(--radius); background: var(--secondary) }
button { flex: none }
p { margin: 0 }
