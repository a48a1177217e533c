.rider {
  grid-area: rider;
  display: grid;
  grid-template-rows: auto 1fr;
  gap: 0.6rem;
  padding: 0.8rem 1rem 0.6rem;
  border: 1px solid var(--border);
  border-radius: 14px;
  background: var(--card);
  transition: border-color 0.3s, box-shadow 0.3s;
}

.rider.pleased { border-color: var(--mint); box-shadow: 0 0 1.5rem rgb(79 227 193 / 0.25) }

.who { display: flex; align-items: center; gap: 0.8rem }
.face { font-size: 2.6rem; line-height: 1 }
h2 { font: 800 1.1rem var(--font-heading) }
.remark { color: var(--muted-foreground); font-style: italic; line-height: 1.3 }

h3 {
  margin-bottom: 0.2rem;
  color: var(--muted-foreground);
  font-size: 0.7rem;
  letter-spacing: 0.1em;
  text-transform: uppercase;
}

.wishes { display: grid; gap: 0.15rem; padding: 0; list-style: none }
.wishes li { display: flex; align-items: center; gap: 0.5rem; margin: 0 }
.wishes :global(svg) { flex: none; color: var(--gold) }
.wish { flex: 1; font-weight: 600 }
.measure { font-size: 0.85rem; white-space: nowrap }
.met :global(svg), .met .measure { color: var(--mint) }
.missed :global(svg), .missed .measure { color: var(--rose) }

.offers { display: flex; align-items: center; gap: 0.75rem }
.offers button { flex-shrink: 0; max-width: 100%; white-space: normal }

/* It's away from where Hint appears, so that a double click doesn't spoil the next puzzle. */
.next { margin-left: auto; background: var(--mint); color: var(--night); font-weight: 700 }
.hint { color: var(--gold); letter-spacing: 0.06em }

nav {
  display: grid;
  grid-template-columns: repeat(14, minmax(0, 1fr));
  padding-top: 0.5rem;
  border-top: 1px solid var(--border);
}

nav button {
  position: relative;
  display: grid;
  place-items: center;
  height: 2rem;
  padding: 0;
  border-radius: 8px;
  font-size: 1.15rem;
}

nav button:hover:enabled { background: var(--muted) }
nav button:disabled { opacity: 0.3 }
nav button[aria-pressed="true"] { background: var(--accent); box-shadow: inset 0 0 0 2px var(--gold) }

.done::after {
  content: "✓";
  position: absolute;
  right: -1px;
  bottom: -2px;
  width: 0.9rem;
  border-radius: 50%;
  background: var(--mint);
  color: var(--night);
  font: 800 0.65rem / 0.9rem sans-serif;
  text-align: center;
}

@media (max-width: 30rem) {
  nav { grid-template-columns: repeat(7, minmax(0, 1fr)) }
  nav button { height: 2.6rem; font-size: 1.4rem }
}

@media (prefers-reduced-motion: no-preference) {
  .pleased .face { animation: hop 0.45s 4 }
}

@keyframes hop { 50% { transform: translateY(-0.4rem) rotate(-8deg) } }
