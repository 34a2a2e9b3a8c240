.method { width: min(38rem, 100vw - 2rem); max-width: none }

header {
  display: flex;
  align-items: center;
  justify-content: space-between;
}

h2,
dl { margin: 0 }

dl { display: block }

dt {
  margin-top: 0.8rem;
  color: var(--foreground);
  font-weight: 650;
}

dd {
  margin: 0.1rem 0 0;
  color: var(--muted-foreground);
}

var {
  color: var(--foreground);
  font-style: normal;
}
