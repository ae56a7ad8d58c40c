.summary {
  display: grid;
  grid-template-columns: auto 1fr;
  align-items: center;
  gap: 1.2rem 1.5rem;
  padding: clamp(1rem, 2.5vw, 2rem);
  border: 0;
  background: linear-gradient(120deg, #171535, #3a3491);
  color: white;
}
.trophy {
  display: grid;
  place-items: center;
  width: clamp(3.5rem, 7vw, 6rem);
  aspect-ratio: 1;
  border-radius: 50%;
}
.trophy :global(svg) { width: 55%; height: 55% }
.summary h2 { font-size: clamp(1.25rem, 2.3vw, 2rem); line-height: 1.2 }
p { margin: 0.3rem 0 0; color: #d5d3f2 }
dl, footer { grid-column: 1 / -1; display: flex; flex-wrap: wrap; gap: 0.5rem; margin: 0 }
dl div { flex: 1 0 8rem; padding: 0.6rem 0.9rem; border-radius: 0.5rem; background: #ffffff18 }
dt { margin: 0; font-size: 0.85rem; font-weight: 400; color: #d5d3f2 }
dd { margin: 0; font-size: 1.4rem; font-weight: 700 }
