.weekdays { display: grid; grid-template-columns: repeat(7, 1fr); gap: 0.25rem }

/* The checkbox covers its label unseen, so it still takes the clicks and the focus. */
.toggle { position: relative; display: flex; align-items: center; justify-content: center; min-height: 2.5rem; border: 1px solid var(--input); border-radius: 0.6rem }
.toggle input { position: absolute; inset: 0; width: 100%; height: 100%; margin: 0; opacity: 0; cursor: pointer }
.toggle:has(:checked) { border-color: var(--primary); background: var(--primary); color: var(--primary-foreground) }
.toggle:has(:focus-visible) { outline: 2px solid var(--ring); outline-offset: 2px }
