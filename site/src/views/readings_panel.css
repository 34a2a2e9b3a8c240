aside {
  display: grid;
  gap: 1.1rem;
  align-content: start;
}

fieldset {
  display: grid;
  grid-template-columns: 1fr 1fr;
  gap: 0.6rem;
  min-width: 0;
  margin: 0;
  padding: 0;
  border: 0;
}

legend {
  margin-bottom: 0.4rem;
  padding: 0;
  font-weight: 650;
}

aside :global(label) {
  gap: 0.2rem;
  min-width: 0;
  color: var(--muted-foreground);
  font-size: 0.8rem;
  font-weight: 500;
}

select {
  width: 100%;
  min-width: 0;
  color: var(--foreground);
}

p,
.across {
  grid-column: 1 / -1;
  margin: 0;
}

.speed {
  color: var(--muted-foreground);
  font-size: 0.85rem;
}

.speed strong { color: var(--foreground) }

.fold { display: none }
.wing { fill: var(--primary-text) }

.streamlines {
  fill: none;
  stroke: var(--ring);
  stroke-linecap: round;
  stroke-width: 1.2;
  opacity: 0.45;
}

@media (max-width: 62rem) {
  aside { grid-template-columns: repeat(auto-fit, minmax(15rem, 1fr)) }
  .airfoil,
  .folded fieldset { display: none }

  .fold {
    display: flex;
    grid-column: 1 / -1;
    justify-content: space-between;
  }

  fieldset { align-content: start }
}
