.steps {
  position: absolute;
  inset: 0.2rem calc(var(--thumb) / 2) 1.05rem;
  display: flex;
  background: var(--secondary);
  box-shadow: 0 1px var(--input);
}

span {
  position: relative;
  flex: none;
}

.unmet {
  background: repeating-linear-gradient(135deg, var(--input) 0 1px, transparent 1px 6px);
}

i {
  position: absolute;
  inset: auto 0 0;
  border-top: 1.5px solid var(--part);
  background: color-mix(in oklab, var(--part) 20%, transparent);
}

.saving i { background: color-mix(in oklab, var(--part) 70%, transparent) }

/* This marks the middle of a price, which shows only if the mark has some width. */
.price {
  position: absolute;
  inset-block: 0;
  left: clamp(var(--reach), var(--place), 100% - var(--reach));
  width: 1px;
  font-size: 0.7rem;
  font-weight: 500;
  line-height: 1;
  pointer-events: none;
  container-type: inline-size;
}

/* A narrow step has no room for its price, and nor does one that's too near another price. */
.price-other {
  width: clamp(0px, 100% - max(2.1rem * 100 / var(--step-percent), var(--room)), 1px);
  color: var(--muted-foreground);
}

@container (max-width: 0px) {
  b { display: none }
}

b {
  position: absolute;
  top: calc(100% + 0.2rem);
  left: 0;
  font-weight: inherit;
  translate: -50%;
}

.pole {
  position: absolute;
  inset-block: 0;
  width: 1px;
  background: var(--part);
}

/* The slider's thumb passes behind a flag. */
.price-flag { z-index: 1 }

.price-flag b {
  top: 1px;
  padding: 1px 2px;
  border-radius: 3px;
  background: var(--background);
  box-shadow: 0 0 0 1px var(--part);
}
