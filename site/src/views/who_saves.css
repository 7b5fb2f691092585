section { --summary-width: 11rem }

.group {
  display: grid;
  grid-template-columns: var(--summary-width) minmax(0, 1fr);
  align-items: center;
  border-bottom: 1px solid var(--border);
}

h3 { font-size: 1rem }
.summary p { color: var(--muted-foreground); font-size: 0.82rem }
.summary b { font-size: 1.3rem; font-variant-numeric: tabular-nums }

svg { display: block; width: 100%; height: 6.25rem; overflow: visible; cursor: pointer }
line { stroke: var(--border) }
.zero { stroke: var(--muted-foreground) }
.dot { fill: currentColor; fill-opacity: 0.8; stroke: currentColor }
.dot.rigid { fill-opacity: 0 }
.chosen { fill: none; stroke: var(--foreground); stroke-width: 2.5 }

.axis {
  position: relative;
  height: 1.2rem;
  margin-left: var(--summary-width);
  color: var(--muted-foreground);
  font-size: 0.72rem;
}

.axis span { position: absolute; top: 0.25rem; translate: -50%; white-space: nowrap }

.legend li::before {
  width: 6px;
  height: 6px;
  border: 1px solid;
  border-radius: 50%;
  background: currentColor;
}

.legend .rigid::before { background: none }
.legend .with-car::before { width: 10px; height: 10px }

@media (width < 600px) {
  .group { grid-template-columns: minmax(0, 1fr); padding-top: 0.5rem }
  .axis { margin-left: 0 }
}
