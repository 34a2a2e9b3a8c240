.lines {
  margin: 0;
  padding: 0;
  list-style: none;
}

.headings,
.lines > li {
  display: grid;
  grid-template-columns: 11.6rem minmax(15rem, 1fr) 7.2rem 13.8rem;
  gap: 0 0.9rem;
  align-items: center;
}

.headings {
  padding: 0.7rem 0 0.3rem;
  color: var(--muted-foreground);
  font-size: 0.8rem;
}

.lines > li {
  min-height: 3.75rem;
  margin: 0;
  border-top: 1px solid var(--border);
}

.about {
  padding-left: 0.7rem;
  border-left: 4px solid var(--part);
}

h3 {
  margin: 0;
  font-size: 0.98rem;
  white-space: nowrap;
}

.strength {
  margin-left: 0.4rem;
  color: var(--muted-foreground);
  font-size: 0.78rem;
  font-weight: 400;
  cursor: help;
}

select {
  width: auto;
  height: 1.6rem;
  min-height: 0;
  margin-left: -0.3rem;
  padding-block: 0;
  padding-left: 0.3rem;
  border-color: transparent;
  background-color: transparent;
  box-shadow: none;
  color: var(--muted-foreground);
  font-size: 0.8rem;
  field-sizing: content;
}

select:hover { border-color: var(--input) }

.linked {
  color: var(--primary-text);
  font-weight: 600;
}

/* Its height is fixed, so that a note that wraps doesn't move the sliders below. */
.limit {
  display: grid;
  grid-template-columns: minmax(0, 1fr);
  align-content: center;
  height: 3rem;
}

.limit strong { white-space: nowrap }

.limit small {
  margin-right: -0.4rem;
  padding-block: 0.25em;
  line-height: 1;
}

small { color: var(--muted-foreground) }

.reserve-note {
  grid-column: span 2;
  margin: 0;
  color: var(--muted-foreground);
  font-size: 0.85rem;
}

@container (max-width: 53rem) {
  .headings { display: none }
  .lines { margin-top: 1rem }

  .lines > li {
    grid-template-columns: 7.5rem minmax(0, 1fr);
    gap: 0.4rem 0.5rem;
    padding: 0.7rem 0;
  }

  .about,
  .lines :global(.share) { grid-column: 1 / -1 }

  .about {
    display: flex;
    align-items: center;
    justify-content: space-between;
  }
}
