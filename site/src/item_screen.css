.item { display: grid; grid-template-columns: minmax(0, 1fr); gap: 1.25rem 2.5rem; align-items: start }
.about { display: grid; grid-template-columns: minmax(0, 1fr); gap: 2rem }
.asking { font-size: 1.6rem }
.description { white-space: pre-line }

@media (width >= 52rem) {
  .item { grid-template-columns: minmax(0, 2fr) minmax(0, 3fr) }
}
