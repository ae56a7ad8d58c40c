.top-bar {
  position: sticky;
  top: 0;
  z-index: 5;
  display: flex;
  flex-wrap: wrap;
  align-items: center;
  gap: 0.5rem 1.5rem;
  padding: 0.6rem var(--margin);
  background: #171535;
  color: white;
  border-bottom: 3px solid #e2672a;
}
hgroup { margin-inline-end: auto }
h1 { margin: 0; font-size: 1.35rem; line-height: 1.2; font-style: italic; font-weight: 800 }
hgroup p, .clock small { margin: 0; font-size: 0.8rem; color: #b9b6dd }
.clock { display: grid; text-align: end; line-height: 1.15 }
.clock strong { font-size: 1.7rem; font-variant-numeric: tabular-nums }
.controls { display: flex; flex-wrap: wrap; align-items: center; gap: 0.5rem }
.play { min-width: 6rem }
.alert { width: 100%; margin: 0 }
.waiting {
  display: flex;
  flex-wrap: wrap;
  align-items: center;
  gap: 0.3rem 1rem;
  padding-block: 0.4rem;
}

@media (max-width: 800px) {
  hgroup p { display: none }
  .clock strong { font-size: 1.3rem }
  .controls { width: 100%; flex-wrap: nowrap; gap: 0.2rem; justify-content: space-between }
  .controls button { min-width: 0; padding-inline: 0.5rem; font-size: 0.85rem }
  .controls > button:not(.icon) :global(svg) { display: none }
  .controls .play { min-width: 3.6rem }
  .real { column-gap: 0.5rem }
  .real .controls { width: auto }
}
@media (width < 360px) {
  .controls button { padding-inline: 0.25rem }
  .controls :global(.icon) { width: 2rem; min-width: 0 }
}

/* On a phone's side, the bar's two notices and the message of calls would hide the page. */
@media (max-height: 480px) {
  .top-bar:has(.alert + .alert) { position: static }
}
