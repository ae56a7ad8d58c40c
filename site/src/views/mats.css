.mats { display: grid; grid-template-columns: repeat(3, minmax(0, 1fr)); gap: var(--gutter) }
.mat {
  container-type: inline-size;
  display: flex;
  flex-direction: column;
  gap: 0;
  padding: 0;
  overflow: hidden;
}
.mat > header, .progress, .next, .scoreboard { padding-inline: 0.85rem; margin: 0 }
.mat > header { display: flex; align-items: center; gap: 0.5rem; padding-top: 0.6rem }
.referee { margin-inline-start: auto; color: var(--muted-foreground); text-align: end }
.mat h2, .progress .badge { flex: none }
.referee, .scoreboard span, .progress .status { white-space: normal; overflow-wrap: anywhere }

.scoreboard {
  display: grid;
  grid-template-columns: 1fr auto 1fr;
  align-items: center;
  gap: 0.4rem;
  min-height: 3rem;
  font-size: min(1rem, 5cqw);
  font-weight: 600;
}
.scoreboard strong {
  font-size: 1.6em;
  font-variant-numeric: tabular-nums;
  letter-spacing: -0.02em;
}
.scoreboard span { justify-self: start; border-bottom: 3px solid }
.scoreboard span:last-child { justify-self: end; text-align: end }
.scoreboard.free { display: flex; justify-content: center; color: var(--muted-foreground) }

.progress {
  display: flex;
  align-items: center;
  justify-content: space-between;
  gap: 0.5rem;
  min-height: 2.3rem;
  font-size: min(0.85rem, 4.6cqw);
}
.progress .badge { font-size: inherit }
.next { display: grid; gap: 0.15rem; padding-block: 0.5rem; border-top: 1px solid var(--border) }
.next small { color: var(--muted-foreground) }
.next > span { font-size: 0.9rem; white-space: nowrap; overflow: hidden; text-overflow: ellipsis }
footer {
  display: flex;
  flex-wrap: wrap;
  gap: 0.35rem;
  margin-top: auto;
  padding: 0 0.5rem 0.7rem 0.85rem;
}
footer button { padding-inline: 0.45rem; font-size: min(0.875rem, 4.9cqw) }
footer button:last-child { margin-inline-start: auto }

@media (max-width: 800px) {
  .mats { grid-template-columns: minmax(0, 1fr) }
}
