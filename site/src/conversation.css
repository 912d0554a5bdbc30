ol { display: grid; gap: 0.4rem; justify-items: start; margin: 0; padding: 0.75rem 0 0; border-top: 1px solid var(--border); list-style: none }
li { max-width: 85%; margin: 0; padding: 0.4rem 0.75rem; border-radius: var(--radius); background: var(--secondary) }
li.mine { justify-self: end; background: var(--selected) }
li p { margin: 0 }
li small { font-size: 0.75rem }

form { display: grid; grid-template-columns: minmax(0, 1fr) auto; gap: 0.4rem; align-items: start }
