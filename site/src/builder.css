.builder { display: grid; gap: 0.5rem; max-width: none }

.phrase { display: grid; grid-template-columns: minmax(0, 1fr) auto; gap: 0.6rem }

.phrase :global(input) {
  width: 100%;
  height: 3.25rem;
  padding-inline: 1rem;
  background: var(--card);
  font: 800 clamp(1.05rem, 2.2vw, 1.45rem) var(--font-heading);
  letter-spacing: 0.03em;
}

.phrase button { height: 3.25rem; padding-inline: 1.4rem; font: 800 1.2rem var(--font-heading) }

.notes {
  display: flex;
  flex-wrap: wrap;
  align-items: center;
  justify-content: space-between;
  gap: 0.25rem 1rem;
  color: var(--muted-foreground);
}

.notes label { margin: 0; color: inherit; font-weight: normal }
.problem { color: var(--rose); overflow-wrap: anywhere }
