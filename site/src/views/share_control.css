.share {
  display: grid;
  grid-template-columns: minmax(0, 1fr) 5.4rem auto;
  gap: 0.4rem;
  align-items: center;
}

.track {
  --thumb: 14px;
  position: relative;
  height: 3.3rem;
  isolation: isolate;
}

.slider {
  position: absolute;
  inset: 0;
  width: 100%;
  height: 2.5rem;
  margin: 0;
  background: none;
  appearance: none;
  cursor: ew-resize;
}

.slider:disabled { cursor: not-allowed }

.slider::-webkit-slider-runnable-track {
  height: 100%;
  background: none;
}

.slider::-webkit-slider-thumb {
  width: var(--thumb);
  height: 100%;
  margin: 0;
  border: 3px solid var(--background);
  border-radius: 7px;
  background: var(--part);
  box-shadow: none;
  outline-offset: -2px;
  appearance: none;
}

.slider::-moz-range-thumb {
  box-sizing: border-box;
  width: var(--thumb);
  height: 100%;
  border: 3px solid var(--background);
  border-radius: 7px;
  background: var(--part);
}

.input input {
  width: 100%;
  min-width: 0;
  padding-right: 0;
  font-weight: 600;
  text-align: right;
}

[aria-pressed="false"] { color: var(--input) }
