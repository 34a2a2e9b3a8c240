fieldset { grid-template-columns: 1fr 1fr }

p {
  grid-column: 1 / -1;
  margin: 0;
  font-size: 0.85rem;
}
