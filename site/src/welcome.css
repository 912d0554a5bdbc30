.welcome { display: grid; gap: 2rem 5rem; align-content: center; max-width: 66rem; min-height: 100dvh; margin-inline: auto; padding: 2rem 1.25rem }
h1 { margin-block: 0.5rem; font-size: clamp(2.3rem, 5vw, 3.4rem) }
hgroup p { font-size: 1.2rem }
.town { display: flex; gap: 0.5rem; align-items: center; color: var(--primary-text); font-weight: 600 }

/* The steps are drawn as stops along a path. */
ol { margin: 0; padding: 0; list-style: none }
li { position: relative; display: flex; gap: 1rem; padding-bottom: 1.5rem }
li:not(:last-child)::before { content: ""; position: absolute; inset-block: 2.5rem 0.25rem; inset-inline-start: calc(1.125rem - 1px); border-inline-start: 2px dotted var(--input) }

@media (width >= 56rem) {
  .welcome { grid-template-columns: 1fr 24rem }
  .entry { grid-area: 1 / 2 / 3; align-self: center }
}
