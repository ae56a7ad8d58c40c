.pools { display: grid; gap: 0.6rem 1rem }
.pools :global(th:first-child) { color: var(--stage); font-weight: 700 }
.pools :global(:is(th, td)) { padding-inline: 0.15rem; font-size: 0.85rem }
.places { display: inline-flex; align-items: center; gap: 0.2em }
.places :global(svg) { width: 0.8em; height: 0.8em }

@container (min-width: 500px) {
  .pools { grid-template-columns: repeat(2, minmax(0, 1fr)) }
}
@container (min-width: 900px) {
  .pools { grid-template-columns: repeat(4, minmax(0, 1fr)) }
}
