input {
  width: 100%;
  min-width: 0;
  color: var(--foreground);
}
