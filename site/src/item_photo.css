.frame { --picture-ratio: 5 / 2; overflow: hidden; border-radius: var(--radius) }

@media (width >= 52rem) {
  .frame { --picture-ratio: 1 }
}
