.bars {
  display: grid;
  gap: 0.6rem;
}

section {
  display: grid;
  grid-template-columns: 5.75rem minmax(0, 1fr) auto;
  gap: 0.15rem 0.6rem;
  align-items: center;
}

h3,
.total {
  margin: 0;
  font-size: 0.85rem;
  font-weight: 600;
}

.bar {
  display: flex;
  height: 1.15rem;
  overflow: hidden;
  border-radius: 5px;
}

.bar span {
  flex-basis: 0;
  background: var(--part);
  box-shadow: inset -1px 0 var(--background);
}

.bar .unmet,
li.unmet::before {
  background: repeating-linear-gradient(135deg, var(--part) 0 2px, transparent 2px 6px);
}

ul {
  display: flex;
  grid-column: 2 / -1;
  gap: 0 1rem;
  margin: 0;
  padding: 0;
  color: var(--muted-foreground);
  font-size: 0.78rem;
  list-style: none;
}

li {
  position: relative;
  margin: 0;
  white-space: nowrap;
}

li.unmet,
li.unmet b { color: var(--destructive) }

li::before {
  display: inline-block;
  width: 0.55rem;
  height: 0.55rem;
  margin-right: 0.3rem;
  border-radius: 2px;
  background: var(--part);
  content: "";
}

b {
  color: var(--foreground);
  font-weight: 600;
}

/* Fixed columns keep the list's height steady, so the sliders below don't move under a finger. */
@container (max-width: 56rem) {
  ul {
    display: grid;
    grid-template-columns: repeat(auto-fill, minmax(10rem, 1fr));
    grid-column: 1 / -1;
    gap: 0 0.5rem;
  }
}
