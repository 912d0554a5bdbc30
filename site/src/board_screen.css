.filters { display: grid; grid-template-columns: minmax(0, 1fr) 12rem 12rem auto; gap: 0.6rem; align-items: center; margin-bottom: 0.75rem }

@media (width < 48rem) {
  .filters { grid-template-columns: minmax(0, 1fr) minmax(0, 1fr) auto }
  .filters [type=search] { grid-column: 1 / -1 }
}

.first-step { display: flex; flex-wrap: wrap; gap: 0.75rem; align-items: center; padding: 1rem 1.25rem; border-radius: var(--radius); background: var(--selected) }
.first-step p { flex: 1 1 15rem; max-width: none; margin: 0 }
.first-step .button { background: var(--card) }
