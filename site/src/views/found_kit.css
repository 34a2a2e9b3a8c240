.found {
  display: grid;
  grid-template-columns: minmax(0, 1fr);
  gap: 0.5rem;
  align-content: start;
  margin: 0 0 1.1rem;
  padding: 0 0 1.1rem;
  border-bottom: 1px solid var(--border);
}

/* It keeps about a kit's room while it searches, so that the kits below don't leap up and back. */
.found[aria-busy="true"] { min-height: 28.5rem }

p,
ul {
  margin: 0;
  padding: 0;
}

/* It may hold a saved kit's name, which can be long. */
button {
  flex: initial;
  height: auto;
  overflow-wrap: anywhere;
  white-space: normal;
}

[role="status"] {
  display: grid;
  gap: 0.4rem;
  justify-items: start;
}

[role="status"] > p:first-child { font-weight: 650 }
