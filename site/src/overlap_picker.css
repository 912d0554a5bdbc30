.overlaps { display: grid; grid-template-columns: repeat(auto-fill, minmax(min(17rem, 100%), 1fr)); gap: 0.5rem }
.overlap { display: flex; gap: 0.7rem; align-items: center; justify-content: start; padding: 0.65rem 0.8rem; border: 1px solid var(--border); border-radius: var(--radius); background: var(--card); font-size: 0.9rem; text-align: start }
.overlap b { display: block }
.overlap:hover { border-color: var(--primary) }
.overlap[aria-pressed=true] { border-color: var(--primary); background: var(--selected); box-shadow: 0 0 0 1px var(--primary) }

.proposal { display: flex; flex-flow: row wrap; gap: 0.6rem; align-items: end }
