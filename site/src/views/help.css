.topics {
  display: grid;
  grid-template-columns: repeat(auto-fit, minmax(17rem, 1fr));
  gap: 0 2.5rem;
}
h3 { margin: 0.9rem 0 0.3rem; font-size: 1rem }
p, ul { margin: 0 }
ul { padding-inline-start: 1.1rem; list-style: disc }
