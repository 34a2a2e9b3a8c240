.verdict {
  --tone: var(--primary-text);
  display: grid;
  grid-template-columns: 1fr min(38%, 25rem);
  gap: 0.75rem 2rem;
  align-items: center;
  min-height: 7.75rem;
  padding: 0.9rem 1.4rem;
  border-radius: 0.9rem;
  background: var(--selected);
}

.failing {
  --tone: var(--destructive);
  background: var(--destructive-soft);
}

h2 {
  margin: 0 0 0.3rem;
  font-size: 1.55rem;
  letter-spacing: -0.015em;
}

strong {
  color: var(--tone);
  font-weight: inherit;
}

p {
  max-width: 34rem;
  margin: 0;
  color: var(--muted-foreground);
}

svg { width: 100% }
circle { fill: var(--tone) }

.allowed {
  fill: var(--tone);
  opacity: 0.14;
}

line {
  stroke: var(--tone);
  stroke-linecap: round;
  stroke-width: 2;
}

text {
  fill: var(--foreground);
  font-size: 12.5px;
  text-anchor: middle;
}

/* These heights fit every message, so the sliders below don't move while one is dragged. */
@container (max-width: 56rem) {
  .verdict { min-height: 9.25rem }
  h2 { font-size: 1.3rem }
}

@container (max-width: 42rem) {
  .verdict {
    grid-template-columns: 1fr;
    padding: 1rem;
  }

  [role="status"] { min-height: 7.5rem }
  h2 { font-size: 1.2rem }
  svg { max-height: 6rem }
}
