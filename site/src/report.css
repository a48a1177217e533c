.report {
  grid-area: report;
  display: flex;
  flex-wrap: wrap;
  align-items: center;
  gap: 1rem;
  min-height: 10rem;
  padding: 0.8rem 1rem;
  border: 1px solid var(--border);
  border-radius: 14px;
}

.outcome { display: grid; flex: 1 1 17rem; gap: 0.6rem }
.outcome p, .tip { color: var(--muted-foreground) }
.tip { margin: auto; max-width: 32rem; font-size: 1.05rem; text-align: center }
.tip strong { color: var(--gold) }

.keepsakes { display: flex; flex-wrap: wrap; gap: 0.4rem }

h2 { color: var(--mint); font: 800 1.15rem var(--font-heading) }
h2.stalled { color: var(--rose) }

.figures { display: flex; flex-wrap: wrap; gap: 0.25rem 1.4rem }
.figures div { display: block }
dt { color: var(--muted-foreground); font-size: 0.8rem }
dd { font: 800 1rem var(--font-heading) }

@media (max-width: 30rem) {
  .figures { justify-content: space-between; column-gap: 0.5rem }
  dd { font-size: 0.9rem }
}
