.team-lane { position: relative; height: 1.9rem; border-top: 1px solid var(--border) }
small { font-size: 0.72rem; color: var(--foreground); white-space: nowrap }

span {
  position: absolute;
  inset-block: 4px;
  display: grid;
  place-content: center;
  overflow: hidden;
  border: 2px solid;
  border-radius: 0.3rem;
  background: color-mix(in srgb, currentColor 25%, var(--card));
  font-weight: 700;
}
.possible { border-style: dashed; background: none }
.absent, .rest { border: 0; font-weight: 400 }
.absent { background: color-mix(in srgb, var(--late) 16%, var(--card)) }
.rest { background: repeating-linear-gradient(135deg, var(--border) 0 2px, transparent 2px 5px) }
