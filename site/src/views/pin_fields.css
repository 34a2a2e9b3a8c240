fieldset { grid-template-columns: repeat(auto-fit, minmax(6.9rem, 1fr)) }
small { font-weight: 400 }

select {
  width: 100%;
  min-width: 0;
  color: var(--muted-foreground);
  text-overflow: ellipsis;
}

.pinned {
  border-color: var(--primary-text);
  color: var(--foreground);
}
