p { margin: 0 }
.line { display: flex; align-items: center; gap: 0.45rem; font-size: 0.9rem }
.line span { overflow-wrap: anywhere }
.line :global(svg) { flex: none }
time { color: var(--muted-foreground); font-variant-numeric: tabular-nums }

.ticker {
  grid-column: 1 / -1;
  display: flex;
  align-items: center;
  gap: 2rem;
  min-height: 1.5rem;
  overflow: hidden;
}
.ticker .line { flex: none; white-space: nowrap }
.ticker .line:first-child { font-weight: 600 }

.log { display: grid; gap: 0.3rem; max-height: 20rem; overflow-y: auto; padding-block: 0.3rem }
.log time { flex: none; width: 2.6rem }

@media (max-width: 1200px) {
  .ticker .line:nth-child(3) { display: none }
}
@media (max-width: 800px) {
  .ticker { min-height: 2.8rem }
  .ticker .line { flex: 1; white-space: normal }
  .ticker .line:nth-child(2) { display: none }
}
