.steps {
  position: absolute;
  inset: 0.2rem calc(var(--thumb) / 2) 1.05rem;
  display: flex;
  background: var(--secondary);
  box-shadow: 0 1px var(--input);
}

span {
  position: relative;
  flex: none;
  container-type: inline-size;
}

.unmet {
  background: repeating-linear-gradient(135deg, var(--input) 0 1px, transparent 1px 6px);
}

i {
  position: absolute;
  inset: auto 0 0;
  border-top: 1.5px solid var(--part);
  background: color-mix(in oklab, var(--part) 20%, transparent);
}

.saving i { background: color-mix(in oklab, var(--part) 70%, transparent) }

b {
  position: absolute;
  inset: calc(100% + 0.2rem) -1rem auto;
  line-height: 1;
  color: var(--muted-foreground);
  font-size: 0.7rem;
  font-weight: 500;
  text-align: center;
}

/* A narrow step has no room for its price. */
@container (max-width: 2.1rem) {
  b { display: none }
}
