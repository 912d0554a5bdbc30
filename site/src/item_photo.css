.frame { --picture-ratio: 5 / 2; overflow: hidden; border-radius: var(--radius) }
.frame:has(img) { position: relative; height: min(45vh, 26rem); background: var(--secondary) }

@media (width >= 52rem) {
  .frame { --picture-ratio: 1 }
  .frame:has(img) { height: 28rem }
}
