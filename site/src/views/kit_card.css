li {
  display: grid;
  grid-template-columns: minmax(0, 1fr);
  gap: 0.25rem;
  margin: 0;
}

header,
.findings {
  display: flex;
  flex-wrap: wrap;
  gap: 0 1rem;
  align-items: center;
  justify-content: space-between;
  margin: 0;
}

h3 {
  margin: 0;
  font-size: 1rem;
  overflow-wrap: anywhere;
}

h3::before {
  display: inline-block;
  width: 1.1rem;
  margin-right: 0.45rem;
  border-top: 3px var(--stroke, solid) var(--kit);
  vertical-align: middle;
  content: "";
}

.cost,
.names,
.probed:not(.danger) {
  color: var(--muted-foreground);
  font-weight: 400;
}

.coverage { white-space: normal }

.buttons {
  display: flex;
  margin-left: auto;
}

.summary { margin: 0 }
.findings { font-size: 0.9rem }

.strip {
  display: flex;
  height: 1.4rem;
  overflow: hidden;
  border-radius: 5px;
  background: var(--secondary);
  color: var(--muted-foreground);
  font-size: 0.75rem;
  line-height: 1.4rem;
}

.strip span {
  flex-basis: 0;
  text-align: center;
  white-space: nowrap;
  container-type: inline-size;
}

.strip b {
  display: block;
  overflow: hidden;
  font-weight: inherit;
  text-overflow: ellipsis;
}

.good {
  background: var(--kit);
  color: var(--background);
  font-weight: 600;
}

.beyond {
  background: repeating-linear-gradient(135deg, var(--border) 0 2px, transparent 2px 7px);
}

/* On a phone, the name and the buttons keep the first line. */
@container (max-width: 42rem) {
  .judgment {
    flex-basis: 100%;
    order: 1;
  }
}

/* A short stretch has no room for its words, which are also in its tooltip. */
@container (max-width: 5.2rem) {
  .strip b { display: none }
}

@container (max-width: 10rem) {
  .beyond b { display: none }
}
