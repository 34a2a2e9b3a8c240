.kits {
  display: grid;
  grid-template-columns: minmax(0, 1fr);
  gap: 1.1rem;
  margin: 0;
  padding: 0;
}

.requirements {
  display: grid;
  grid-template-columns: 15rem minmax(0, 1fr);
  gap: 0.8rem 1.75rem;
  margin-bottom: 0.9rem;
}

.requirements :global(fieldset) {
  display: grid;
  gap: 0.4rem 0.6rem;
  align-content: start;
  min-width: 0;
  margin: 0;
  padding: 0;
  border: 0;
}

.requirements :global(legend) {
  margin-bottom: 0.3rem;
  padding: 0;
  font-weight: 650;
}

.requirements :global(label) {
  gap: 0.2rem;
  min-width: 0;
  color: var(--muted-foreground);
  font-size: 0.8rem;
  font-weight: 500;
}

@container (max-width: 42rem) {
  .requirements { grid-template-columns: minmax(0, 1fr) }
}
