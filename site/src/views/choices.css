.facts, .orders {
  display: grid;
  grid-template-columns: 11.5rem 1fr;
  align-items: center;
  gap: 0.45rem 1rem;
}
.facts dt { color: var(--muted-foreground); font-weight: 400 }
.facts dd { margin: 0 }
.orders:not(:empty) { margin-top: 1rem; padding-top: 1rem; border-top: 1px solid var(--border) }
.effect { white-space: nowrap }
