figure {
  --tested: light-dark(#96600a, #e6b455);
  margin: 0 0 0.6rem;
}

figcaption {
  margin-bottom: 0.4rem;
  color: var(--muted-foreground);
  font-size: 0.85rem;
}

.plot {
  position: relative;
  height: 14rem;
  margin-bottom: 0.6rem;
}

svg {
  width: 100%;
  height: 100%;
  border-radius: 5px 5px 0 0;
  box-shadow: 0 0 0 1px var(--border);
}

svg * { vector-effect: non-scaling-stroke }
.within { fill: color-mix(in oklab, var(--selected) 70%, transparent) }
.tested { fill: color-mix(in oklab, var(--tested) 13%, transparent) }
.tested-end { stroke: var(--tested) }
.key { color: var(--tested) }
.grid { stroke: var(--border) }
.probe { stroke: var(--foreground) }

.limit-line {
  stroke: var(--primary-text);
  stroke-dasharray: 6 4;
}

polyline {
  fill: none;
  stroke: var(--kit);
  stroke-linecap: round;
  stroke-width: 2.5;
}

polyline.kit-unsaved { stroke-dasharray: 0.5 5 }
polyline.kit-found { stroke-dasharray: 7 6 }

.level {
  position: absolute;
  right: 0.5rem;
  color: var(--muted-foreground);
  font-size: 0.78rem;
  translate: 0 -105%;
}

.allowed {
  color: var(--primary-text);
  font-weight: 600;
}

/* The slider covers the plot, so that a press anywhere moves the line. Its thumb is on the axis. */
.slider {
  position: absolute;
  inset: 0 -8px -8px;
  width: calc(100% + 16px);
  max-width: none;
  height: calc(100% + 8px);
  margin: 0;
  background: none;
  appearance: none;
  cursor: ew-resize;
}

.slider::-webkit-slider-runnable-track {
  height: 100%;
  background: none;
}

.slider::-webkit-slider-thumb {
  width: 16px;
  height: 100%;
  margin: 0;
  border: 0;
  border-radius: 0;
  background: radial-gradient(circle at 8px calc(100% - 8px), var(--foreground) 7px, transparent 8px);
  box-shadow: none;
  appearance: none;
}

.slider::-moz-range-thumb {
  width: 16px;
  height: 100%;
  border: 0;
  border-radius: 0;
  background: radial-gradient(circle at 8px calc(100% - 8px), var(--foreground) 7px, transparent 8px);
}

.axis {
  position: relative;
  height: 1.2rem;
  color: var(--muted-foreground);
  font-size: 0.78rem;
}

.axis span {
  position: absolute;
  translate: -50%;
}

.axis .last {
  right: 0;
  translate: none;
}
