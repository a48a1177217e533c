dialog { width: min(34rem, 100vw - 1.5rem); max-width: none }
h2 { font: 800 1.25rem var(--font-heading) }
dl { display: block }
dt { margin-top: 0.8rem; color: var(--gold); font-weight: 700 }
dd { margin: 0 }
footer { display: flex; justify-content: end; margin-top: 1rem }
