header { display: flex; flex-wrap: wrap; align-items: center; gap: 0.3rem 1rem }
select {
  width: auto;
  max-width: 100%;
  min-height: 0;
  height: 1.8rem;
  padding-block: 0;
  margin-inline-end: auto;
  font-size: 0.85rem;
}
.legend {
  display: flex;
  flex-wrap: wrap;
  gap: 0.2rem 0.9rem;
  margin: 0;
  padding: 0;
  --stage: var(--primary);
}
.legend li {
  display: flex;
  align-items: center;
  gap: 0.3rem;
  margin: 0;
  font-size: 0.78rem;
  color: var(--muted-foreground);
}
.legend i { position: static; width: 1rem; height: 0.7rem; padding: 0; border-radius: 2px }
.legend i.overrun { height: 4px }

.scroller { overflow-x: auto; margin-top: 0.4rem; scroll-padding-left: 3rem }
.chart { position: relative; margin: 0 0.2rem 1.2rem 3rem }
.axis { position: relative; height: 1.3rem; font-size: 0.72rem; color: var(--muted-foreground) }
.axis span { position: absolute; translate: -50% }
.lane { position: relative; height: 3.3rem; border-top: 1px solid var(--border) }

/* The lanes' names stay in sight as the chart scrolls. */
.chart :global([role=group] > b) {
  position: sticky;
  left: 0;
  z-index: 1;
  display: grid;
  align-items: center;
  width: 3rem;
  height: 100%;
  margin-left: -3rem;
  overflow: hidden;
  background: var(--card);
  color: var(--foreground);
  font-size: 0.8rem;
}

.block {
  position: absolute;
  inset-block: 3px;
  display: grid;
  place-content: center;
  gap: 0;
  min-height: 0;
  padding: 0;
  overflow: hidden;
  border: 1px solid var(--card);
  border-radius: 0.35rem;
  font-size: 0.66rem;
  line-height: 1.25;
  text-align: center;
  transition: left 0.3s, width 0.3s;
}
.block b { font-size: 0.78rem; color: var(--stage) }
.block.played {
  background: color-mix(in srgb, var(--foreground) 9%, var(--card));
  color: var(--muted-foreground);
}
.block.planned { background: color-mix(in srgb, var(--stage) 20%, var(--card)) }
.block.current { background: var(--stage); color: var(--card) }
.block.current b { color: inherit }
.block.unsettled { border: 1px dashed var(--stage); background: var(--card) }
button.block:hover { filter: brightness(0.95) }
.overrun { position: absolute; inset: auto 0 0 auto; height: 4px; background: var(--late) }

.band { position: absolute; inset-block: 1.3rem 0; background: light-dark(#4d46b524, #8f89f038) }
.marker {
  position: absolute;
  inset-block: 1.3rem -0.1rem;
  pointer-events: none;
  font-size: 0.72rem;
}
.marker span { position: absolute; top: 100%; white-space: nowrap }
.now { border-left: 2px solid var(--foreground); font-weight: 700 }
.now span { right: -0.2rem; padding-left: 0.3rem; background: var(--card) }
.closing { border-left: 1px dashed var(--late); color: var(--late) }
.closing span { right: -1.4rem }

@media (prefers-reduced-motion: reduce) {
  .block { transition: none }
}
