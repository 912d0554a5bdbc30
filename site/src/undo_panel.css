.undo { display: flex; gap: 0.75rem; align-items: center; justify-content: space-between; padding: 0.6rem 0.7rem; border-radius: var(--radius); background: var(--secondary) }

/* Scrolling to it shows the top of its card too, and leaves it clear of the bottom navigation. */
.undo { scroll-margin-block: 18rem 6rem }

button { flex: none }
p { margin: 0 }
