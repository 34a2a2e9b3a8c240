fieldset { grid-template-columns: 1fr 1fr }

input {
  width: 100%;
  min-width: 0;
  color: var(--foreground);
}

p {
  grid-column: 1 / -1;
  margin: 0;
  font-size: 0.85rem;
}
