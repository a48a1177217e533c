input {
  width: 100%;
  height: 3.25rem;
  padding-inline: min(1rem, 2.5vw);
  background: var(--card);
  font: 800 clamp(1.05rem, 2.2vw, 1.45rem) var(--font-heading);
  letter-spacing: 0.03em;
}

.suggestion { display: flex; flex: 1; align-items: center; gap: 0.75rem; color: var(--mint) }
.suggestion.unfit { color: var(--rose) }
.suggestion span { flex: 1; color: var(--cream); font-weight: 700 }
.suggestion small { color: inherit }
