.word-list { width: min(46rem, 100vw - 1.5rem); max-width: none }
.word-list[open] { display: grid; grid-template-columns: minmax(0, 1fr); gap: 0.75rem }
.word-list > :global(*) { margin: 0 }

header { display: flex; align-items: center; justify-content: space-between; gap: 1rem }
h2 { font: 800 1.15rem var(--font-heading) }

.words { height: 55dvh; max-height: 55dvh }
.stalled { align-content: center; color: var(--rose); text-align: center }

.pick { display: flex; align-items: center; gap: 0.5rem; color: var(--mint) }
.pick span { min-width: 6rem; color: var(--cream); font-weight: 700; text-align: start }
.pick:hover span { color: var(--gold) }
