.agenda { display: grid; grid-template-columns: minmax(0, 1fr); gap: 2rem; width: 100%; max-width: 46rem; margin-inline: auto }
