.week { --label: 3rem; container-type: inline-size }
.ticks { display: flex; margin-left: var(--label); color: var(--muted-foreground); font-size: 0.72rem; white-space: nowrap }
.ticks div { flex: 1; min-width: 0; padding-left: 0.2rem; border-left: 1px solid var(--border) }

/* In a narrow chart an hour's words need two ticks, so a seventh that's last has no room. */
@container (width < 30rem) {
  .ticks div:is(:nth-child(even), :nth-child(7):last-child) span { display: none }
}

.day { display: grid; grid-template-columns: var(--label) minmax(0, 1fr); align-items: center; row-gap: 0.3rem; padding-block: 0.7rem }
.line { position: relative; height: 0.8rem; background: linear-gradient(var(--border) 0 0) center / 100% 2px no-repeat }
.stop { position: absolute; inset-block: 0; border-radius: 0.25rem; background: var(--ink) }

.visits { display: flex; flex-wrap: wrap; grid-column: 2; gap: 0.4rem }
.visit { display: flex; gap: 0; align-items: center; width: auto; padding-inline: 0.15rem 0.8rem; border-radius: 2rem; background: var(--tint); color: var(--ink); font-size: 0.85rem }
.visit:hover { box-shadow: 0 0 0 1px var(--ink) }
