.bracket {
  display: grid;
  grid-template-columns: repeat(3, minmax(12.5rem, 1fr));
  gap: 2rem;
  overflow-x: auto;
}
.round { display: grid; grid-auto-rows: 1fr }
.slot { position: relative; display: grid; align-items: center; padding-block: 0.2rem }

/* Each later match has a fork that reaches back to the two before it. */
.round + .round .slot::before, .round + .round .slot::after {
  content: "";
  position: absolute;
  width: 1rem;
}
.round + .round .slot::before {
  inset: 25% auto 25% -2rem;
  border: 1px solid var(--muted-foreground);
  border-left: 0;
}
.round + .round .slot::after {
  inset: 50% auto auto -1rem;
  border-top: 1px solid var(--muted-foreground);
}

.fixture {
  display: grid;
  grid-template-columns: 3.4rem 1fr;
  gap: 0 0.4rem;
  width: 100%;
  padding: 0.3rem 0.6rem;
  border: 1px solid var(--border);
  border-radius: 0.5rem;
  font-size: 0.9rem;
}
.fixture:hover, .fixture.current { border-color: var(--primary) }
.when { grid-row: span 2; display: grid; justify-items: start; color: var(--muted-foreground) }
.entrant { display: flex; justify-content: space-between; font-variant-numeric: tabular-nums }
.won { font-weight: 700 }
