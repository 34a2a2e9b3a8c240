fieldset { grid-template-columns: repeat(3, 1fr) }
small { font-weight: 400 }

select {
  width: 100%;
  min-width: 0;
  color: var(--muted-foreground);
  text-overflow: ellipsis;
}

.pinned {
  border-color: var(--primary-text);
  color: var(--foreground);
}

@container (max-width: 30rem) {
  fieldset { grid-template-columns: repeat(2, 1fr) }
}
