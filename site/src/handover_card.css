.ticket { display: grid; overflow: hidden; border: 1px solid var(--border); border-radius: var(--radius); background: var(--card) }
.ticket > * { margin: 0 }

.stub { display: flex; flex-wrap: wrap; gap: 0.1rem 0.6rem; align-items: baseline; padding: 0.7rem 1rem; background: var(--warning-soft) }
.stub strong { font-family: var(--font-heading); font-size: 1.25rem; line-height: 1.2 }
.stub b { margin-left: auto; font-size: 0.92rem }
.confirmed .stub { background: var(--primary); color: var(--primary-foreground) }
.ended .stub { background: var(--secondary); color: var(--muted-foreground) }

.body { display: grid; grid-template-columns: minmax(0, 1fr); gap: 0.75rem; padding: 1rem }
.card > *, .aside { margin: 0 }
.top { display: flex; gap: 0.75rem; align-items: start; justify-content: space-between }
.badge { flex: none }
h3 { font-size: 1.08rem }
h3 a { color: inherit; text-decoration: none }
h3 a:hover { text-decoration: underline }
.place { display: flex; gap: 0.6rem; align-items: center }
.place small { display: block }
.steps:not(:has(*)) { display: none }

@media (width >= 40rem) {
  .ticket { grid-template-columns: 10rem minmax(0, 1fr) }
  .stub { flex-direction: column; padding: 1rem; border-right: 3px dotted var(--card) }
  .stub b { margin: 0.5rem 0 0 }
}
