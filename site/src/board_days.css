.day { position: relative; display: grid; gap: 0.75rem 1rem; padding-bottom: 2rem }
hgroup { position: relative; align-self: start; padding-left: 1.75rem }
hgroup::before { content: ""; position: absolute; top: 0.35rem; left: 0; box-sizing: border-box; width: 1rem; height: 1rem; border: 4px solid var(--primary); border-radius: 50%; background: var(--background) }
.unmatched hgroup::before { border: 2px solid var(--input) }

.next { display: flex; gap: 0.55rem; align-items: center; font-size: 0.87rem; line-height: 1.3 }
.next b { display: block }

@media (width < 30rem) {
  .next :global(.spot-mark) { display: none }
}

@media (width < 48rem) {
  hgroup { display: flex; flex-flow: row wrap; gap: 0 0.6rem; align-items: baseline }
}

@media (width >= 48rem) {
  .day { grid-template-columns: 12.5rem minmax(0, 1fr) }
  .day:not(:last-child)::before { content: ""; position: absolute; inset-block: 1.6rem -0.1rem; left: calc(0.5rem - 1px); border-left: 2px dotted var(--input) }
}
