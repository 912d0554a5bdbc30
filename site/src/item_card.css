.item-card { position: relative; display: flex; flex-direction: column; height: 100%; overflow: hidden; border: 1px solid var(--border); border-radius: var(--radius); background: var(--card); color: inherit; text-decoration: none; transition: box-shadow 0.15s }
.item-card:hover { box-shadow: 0 0 0 1px var(--primary), 0 0.5rem 1.2rem #0002 }
h3 { margin: 0.7rem 0.85rem 0.4rem; font-size: 1.08rem; line-height: 1.25 }
.foot { display: grid; justify-items: start; gap: 0.4rem; margin: auto 0.85rem 0.8rem }

/* The price is a paper tag. */
.price { position: absolute; top: 0.6rem; right: 0.6rem; padding: 0.15rem 0.6rem 0.15rem 1.35rem; clip-path: polygon(0.7rem 0, 100% 0, 100% 100%, 0.7rem 100%, 0 50%); background: radial-gradient(circle at 0.7rem 50%, #5c4300 2px, #ffd966 2.5px); color: #3b2b00; font-weight: 700; rotate: -4deg }

.picture { position: relative; display: grid; place-items: center; aspect-ratio: var(--picture-ratio, 3 / 2); overflow: hidden; background: radial-gradient(color-mix(in srgb, var(--ink) 14%, transparent) 1px, transparent 1.5px) 0 0 / 14px 14px, var(--tint); color: var(--ink) }
.picture :global(svg) { width: 26%; height: auto; stroke-width: 1.1 }
.picture img { position: absolute; inset: 0; width: 100%; height: 100%; object-fit: cover }
