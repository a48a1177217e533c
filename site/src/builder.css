.builder { grid-area: builder; display: grid; gap: 0.5rem; max-width: none }

.phrase { display: grid; grid-template-columns: minmax(0, 1fr) auto; gap: 0.6rem }

.phrase button { height: 3.25rem; padding-inline: 1.4rem; font: 800 1.2rem var(--font-heading) }

.notes {
  display: flex;
  flex-wrap: wrap;
  align-items: center;
  gap: 0.25rem 1rem;
  color: var(--muted-foreground);
}

.notes p { flex: 1 1 13rem }
.notes label { margin: 0; color: inherit; font-weight: normal }
.problem { color: var(--rose); overflow-wrap: anywhere }

@media (max-width: 30rem) {
  .phrase button { padding-inline: 0.8rem; font-size: 1rem }
  .notes { justify-content: space-between }
  .notes p { flex-basis: 100% }
}
