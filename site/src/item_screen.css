.item { display: grid; grid-template-columns: minmax(0, 1fr); gap: 1.25rem 2.5rem; align-items: start }
.about { display: grid; grid-template-columns: minmax(0, 1fr); gap: 2rem }
.asking { font-size: 1.6rem }
.description { white-space: pre-line }
.edited { display: grid; gap: 0.3rem; padding: 0.7rem 0.9rem; border: 2px dashed var(--input); border-radius: var(--radius); background: var(--warning-soft) }
.edited > * { margin: 0 }

@media (width >= 52rem) {
  .item { grid-template-columns: minmax(0, 2fr) minmax(0, 3fr) }
}
