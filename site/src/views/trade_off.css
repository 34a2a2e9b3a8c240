.gist {
  margin: 0.3rem 0 0;
  padding: 0.5rem 1rem;
  border-radius: 0.6rem;
  background: var(--foreground);
  color: var(--background);
  pointer-events: none;
}

/* It's only worth covering a row for once there's a move to report. */
.moved {
  position: sticky;
  bottom: 0.5rem;
}

.swaps {
  min-height: 2.6rem;
  margin: 0.4rem 1rem 0;
  color: var(--muted-foreground);
  font-size: 0.85rem;
}

@container (max-width: 42rem) {
  .gist { font-size: 0.88rem }
}
