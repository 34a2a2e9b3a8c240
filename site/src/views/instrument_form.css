.fields {
  display: grid;
  grid-template-columns: 1fr 1fr;
  gap: 0.75rem;
}

fieldset { min-width: 0 }
fieldset .fields { grid-template-columns: repeat(3, 1fr) }
.fields > :global(label) { min-width: 0 }

input,
select {
  width: 100%;
  min-width: 0;
}

.full-scale {
  margin: 0;
  color: var(--muted-foreground);
  font-size: 0.85rem;
}

strong {
  color: var(--foreground);
  white-space: nowrap;
}
