.clock {
  position: relative;
  width: 100%;
  max-width: clamp(18.5rem, 100vh - 32.9rem, 24rem);
  margin: auto;
  user-select: none;
}

#clock {
  display: block;
  width: 100%;
  border-radius: 50%;
  overflow: visible;
  outline: none;
  touch-action: none;
}

text { text-anchor: middle; dominant-baseline: central; pointer-events: none }

.hour {
  fill: var(--band);
  stroke: color-mix(in srgb, var(--band) 82%, var(--card));
  cursor: grab;
  transition: fill 0.12s;
}

.numeral { fill: var(--muted-foreground); font-size: 13px }
.caption { fill: var(--on-band); font-size: 12px }
.caption .price { font-size: 14px; font-weight: 700 }

.handle { cursor: grab; outline: none }
.handle rect { fill: #fff; stroke: #0005; filter: drop-shadow(0 0 2px #0005) }
.handle path { stroke: #0007 }
.handle:hover rect, .handle:focus-visible rect { stroke: var(--foreground); stroke-width: 2.5 }
.dragging { cursor: grabbing }

.paint-button { fill: transparent; outline: none }
.paint-button, .painting.dragging { cursor: crosshair }
.paint-button:hover, .paint-button:focus-visible { stroke: var(--foreground); stroke-width: 2.5 }

.face {
  --face: #171a36;
  position: absolute;
  inset: 0;
  margin: auto;
  border-radius: 50%;
  background: var(--face);
}

.face path { stroke-linejoin: round; transition: d 0.3s ease-out }
.face .spoke { stroke: #ffffff14 }
.face .after { fill: #ffd98a; filter: drop-shadow(0 0 7px #ffb43c99) }
.face .before { fill: none; stroke: #8d95d9; stroke-width: 1.5 }
.face circle { fill: var(--face) }
.face text { fill: #c9cdee; font-size: 12px }
.face .count { fill: #fff; font-size: 26px; font-weight: 700 }

.tools {
  display: flex;
  flex-wrap: wrap;
  align-items: center;
  justify-content: center;
  gap: 0.25rem;
  font-size: 0.8rem;
}

.tools span { padding-inline: 0.15rem; color: var(--muted-foreground) }

.tools button {
  min-height: 1.9rem;
  gap: 0.25rem;
  padding: 0 0.55rem;
  border-radius: 1rem;
  font-size: inherit;
}

.tools .brush {
  border-color: var(--band);
  background: color-mix(in srgb, var(--band) 12%, transparent);
}

.tools button[aria-pressed="true"] {
  color: var(--on-band, var(--background));
  background: var(--band, var(--foreground));
}

.hint { margin-top: -0.3rem; text-align: center }
