.ask { border-color: var(--gold); color: var(--gold); font-weight: 700 }

.repairs {
  grid-area: repairs;
  padding: 0.4rem 0.6rem 0.5rem;
  border: 1px solid var(--border);
  border-radius: 14px;
  background: var(--card);
  scroll-margin-block: 0.5rem;
}

header { display: flex; align-items: center; gap: 0.4rem; padding-left: 0.5rem }

h2 {
  display: flex;
  flex: 1;
  align-items: center;
  gap: 0.4rem;
  color: var(--gold);
  font: 800 1rem var(--font-heading);
}

.lists { display: grid; grid-template-columns: repeat(auto-fit, minmax(14rem, 1fr)); gap: 0.4rem }

h3 {
  padding: 0.15rem 0.5rem;
  color: var(--muted-foreground);
  font-size: 0.7rem;
  letter-spacing: 0.1em;
  text-transform: uppercase;
}

p { padding: 0.2rem 0.5rem; color: var(--muted-foreground) }

ol { padding: 0; list-style: none }
li { margin: 0 }

li button {
  display: grid;
  grid-template-columns: minmax(0, 1fr) auto;
  gap: 0 0.5rem;
  width: 100%;
  height: auto;
  padding: 0.2rem 0.5rem;
  border-radius: 8px;
  line-height: 1.2;
  text-align: start;
  white-space: normal;
}

li button:hover { background: var(--muted) }
li button[aria-pressed="true"] { background: var(--accent); box-shadow: inset 0 0 0 2px var(--gold) }

.repaired { grid-column: 1 / -1; font-weight: 700 }
ins { color: var(--gold); text-underline-offset: 0.15em }
small { color: var(--muted-foreground); font-size: 0.78rem }
.granted { align-self: end; color: var(--mint) }
