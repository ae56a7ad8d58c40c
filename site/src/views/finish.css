.finish { display: grid; gap: 0.4rem }
header { display: flex; justify-content: space-between; align-items: center; gap: 0.5rem }
#finish {
  font-size: 2.1rem;
  line-height: 1.15;
  font-variant-numeric: tabular-nums;
  white-space: nowrap;
}
#lateness { display: grid; justify-items: end; gap: 0.2rem; text-align: end }
p { margin: 0; font-size: 0.85rem; color: var(--muted-foreground) }
b { color: var(--foreground) }

svg { width: 100%; max-width: 28rem }
rect { fill: light-dark(#4d46b5, #8f89f0) }
rect.late { fill: var(--late) }
.axis { stroke: var(--border) }
.closing { stroke: var(--late); stroke-dasharray: 3 2 }
text { font-size: 10px; fill: var(--muted-foreground) }
.closing-label { fill: var(--late) }

@media (min-width: 801px) and (max-width: 1200px) {
  .finish { grid-template-columns: 1fr 1fr; column-gap: 3rem }
  svg { grid-area: 1 / 2 / span 2 }
}
@media (max-width: 430px) {
  header { flex-wrap: wrap; gap: 0.2rem }
  #lateness { width: 100%; justify-items: start }
}
