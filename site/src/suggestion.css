.suggestion { display: grid; grid-template-columns: minmax(0, 1fr); gap: 0.6rem; padding: 0.6rem; border: 1px solid var(--border); border-radius: var(--radius) }
.suggestion > * { margin: 0 }
dl { display: grid; grid-template-columns: repeat(auto-fit, minmax(min(11rem, 100%), 1fr)); gap: 0.5rem }
dl > div { padding: 0.5rem 0.7rem; border: 2px solid transparent; border-radius: var(--radius); background: var(--secondary) }
dl > .suggested { border: 2px dashed var(--primary); background: var(--card) }
dt { color: var(--muted-foreground); font-size: 0.82rem; font-weight: 600 }
.suggested dt { color: var(--primary) }
dd { margin: 0; font-size: 0.9rem }
dd b { display: block; font-size: 1rem }
