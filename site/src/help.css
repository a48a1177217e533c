dialog { width: min(34rem, 100vw - 1.5rem); max-width: none }
h2 { font: 800 1.25rem var(--font-heading) }
dl { display: block }
dt { margin-top: 0.8rem; color: var(--gold); font-weight: 700 }
dd { margin: 0 }

/* Its button gets the focus, and would otherwise scroll a short window to the end. */
footer {
  position: sticky;
  bottom: 0;
  display: flex;
  justify-content: end;
  margin-top: 1rem;
  background: var(--popover);
  box-shadow: 0 0.75rem 0 1.25rem var(--popover);
}
