.choice {
  display: grid;
  grid-template-columns: minmax(0, 1fr) auto;
  gap: 0 0.4rem;
  align-content: center;
  align-items: center;
  min-height: 3rem;
  margin-left: -0.5rem;
  padding: 0.2rem 0.5rem;
  border-radius: var(--radius);
  text-align: left;
}

.choice:hover { background: var(--secondary) }

.choice strong,
.choice small {
  grid-column: 1;
  overflow: hidden;
  text-overflow: ellipsis;
  white-space: nowrap;
}

.choice :global(svg) {
  grid-area: 1 / 2 / 3;
  color: var(--muted-foreground);
}

small { color: var(--muted-foreground) }

:global(.options-popup) { --popover-width: 24rem }

.options {
  display: grid;
  gap: 0.6rem;
  margin: 0;
  padding: 0;
}

li {
  display: flex;
  gap: 0.75rem;
  align-items: center;
  justify-content: space-between;
  margin: 0;
}

li div {
  display: grid;
  overflow-wrap: anywhere;
}

li > :last-child { flex: none }
b { font-weight: 600 }

.winner {
  max-width: 45%;
  overflow-wrap: anywhere;
  text-align: right;
}
