.kit-shares {
  margin: 0;
  color: var(--muted-foreground);
  font-size: 0.8rem;
}

/* On a phone the line wraps, but never between a name and its share. */
span,
strong { white-space: nowrap }

strong {
  color: var(--foreground);
  font-weight: 700;
  text-decoration: underline;
  text-underline-offset: 0.2em;
}
