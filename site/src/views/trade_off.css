.trade-off {
  position: sticky;
  bottom: 0.6rem;
  min-height: 4rem;
  padding: 0.6rem 1rem;
  border: 1px solid var(--border);
  border-radius: 0.7rem;
  background: var(--card);
  box-shadow: 0 2px 12px rgb(0 0 0 / 0.08);
}

p { margin: 0 }

.swaps {
  color: var(--muted-foreground);
  font-size: 0.85rem;
}

@container (max-width: 40rem) {
  .trade-off { font-size: 0.88rem }
  .swaps { font-size: 0.78rem }
}
