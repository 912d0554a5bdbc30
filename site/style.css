@import "stet/look";

/* What several screens share. A screen's own styles are beside its file in src/. */
@palette { color: #1f6b52; gray: warm }

:root {
  --radius: 0.7rem;
  --font-size: 15px;
  --font-heading: "Iowan Old Style", Charter, "Palatino Linotype", Georgia, serif;
  --background: light-dark(#fcfaf5, #171513);
}

h1 { font-size: 2.1rem; line-height: 1.15 }
h2 { font-family: var(--font-heading); font-size: 1.4rem }
main { overflow-wrap: anywhere }
.brand { font-family: var(--font-heading); font-size: 1.2rem; white-space: nowrap }
.own-name { max-width: 10rem; overflow: hidden; text-overflow: ellipsis }
@media (width < 68rem) { .roomy-only { display: none } }
@media (48rem <= width < 54rem) { .brand { font-size: 0.95rem } }
.short-form { max-width: 34rem }
.pair { display: grid; grid-template-columns: repeat(2, minmax(0, 1fr)); gap: 0.75rem; align-items: start }
.grow { flex: 1; min-width: 0 }

/* A main column, with a narrow one that goes under it on a small screen. */
.with-aside { display: grid; grid-template-columns: minmax(0, 1fr) 23rem; gap: 2rem; align-items: start }
@media (width < 62rem) { .with-aside { grid-template-columns: minmax(0, 1fr) } }

.cards { display: grid; grid-template-columns: repeat(auto-fill, minmax(min(13.5rem, 45%), 1fr)); gap: clamp(0.6rem, 2vw, 1rem); margin: 0; padding: 0; list-style: none }

nav a:has(.count) { position: relative }
.count { min-width: 1.2rem; padding-inline: 0.3rem; border-radius: 1rem; background: #ffd966; color: #3b2b00; font-size: 0.75rem; font-weight: 700; line-height: 1.2rem; text-align: center }
@media (width < 48rem) { .count { position: absolute; top: 0.2rem; left: calc(50% + 0.5rem) } }

/* At these widths the navigation is along the bottom. */
@media (width <= 48rem) { .toasts { --toasts-inset: auto 1rem calc(4.5rem + env(safe-area-inset-bottom)) auto } }

.subnav { display: flex; gap: 1.5rem; margin-bottom: 0.75rem; border-bottom: 1px solid var(--border) }
.subnav a { padding-block: 0.5rem; color: var(--muted-foreground); font-weight: 500; text-decoration: none }
.subnav a[aria-current] { color: var(--foreground); box-shadow: 0 2px var(--primary) }

/* A tone is a pale background and an ink that can be read on it. */
.tone-1 { --tint: var(--tint-1); --ink: var(--ink-1) }
.tone-2 { --tint: var(--tint-2); --ink: var(--ink-2) }
.tone-3 { --tint: var(--tint-3); --ink: var(--ink-3) }
.tone-4 { --tint: var(--tint-4); --ink: var(--ink-4) }
.tone-5 { --tint: var(--tint-5); --ink: var(--ink-5) }
.tone-6 { --tint: var(--tint-6); --ink: var(--ink-6) }

.spot-mark { display: grid; flex: none; place-items: center; width: 2.25rem; height: 2.25rem; border-radius: 50%; background: var(--tint); color: var(--ink) }

.sign-in button { width: 100% }
.sign-in { width: 100%; max-width: 24rem; margin-inline: auto }
.signed-out { visibility: hidden }
.sign-in-again { width: 26rem; border: 0; background: none; box-shadow: none }
.sign-in-again[open] { display: grid; gap: 1rem }
.sign-in-again > .row { order: -1 }
.sign-in-again::backdrop { background: var(--background) }
fieldset[name=code] { display: contents }
